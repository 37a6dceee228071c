// A school's prepaid bundles. Other modules can't change what's left in one.
import server/store
import ./names { Name }
import ./rejection { Rejection }

pub const max_bundles = 100

pub type ByteCount = Int where 0 <= it <= 1_000_000_000_000

// A bundle as it was sold.
pub data Terms { name: Name, size: ByteCount, expires: Moment }

pub data Bundle { terms: Terms, left: ByteCount }

// An empty bundle is kept until it expires, so that a repeated request can't fill it again.
pub type Wallet { pub readonly bundles: List<Bundle> = [] } where bundles.size <= max_bundles
  // allow(slow-guard): A wallet is small.
  claim every i in 0..@bundles.size {
    every j in i..@bundles.size { @bundles[i].terms.expires <= @bundles[j].terms.expires }
  }

pub Wallet is store.Row

pub fn Wallet.new() -> Wallet { Wallet {} }

// Adding the same bundle again changes nothing, since the laptop may have missed the first reply.
pub fn Wallet.add(edit self, terms: Terms, now: Moment) {
  if terms.expires <= now { fail Rejection.expired }
  var kept = @bundles.filter(bundle => now < bundle.terms.expires)
  if kept.first_where(bundle => bundle.terms.name == terms.name) is some(known) {
    if known.terms != terms { fail Rejection.exists }
    return
  }

  if kept.size >= max_bundles { fail Rejection.full }
  kept.push(Bundle { terms, left: terms.size })
  kept.sort_by(bundle => bundle.terms.expires)
  @bundles = kept
}

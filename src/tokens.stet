// The schools' tokens, from the TOKENS setting.
import json
import settings
import server/config

// The reserve for the report pays for signing in again with a token of up to this many bytes.
pub const max_size = 100

pub fn from_env() -> config.Tokens {
  tokens = config.tokens_from_env("TOKENS")

  // That checks the setting's form, but keeps only each token's hash.
  listed = settings.secret("TOKENS") else panic("TOKENS has just been read")
  for token, school in schools_by_token(listed.expose()) {
    if token.size > max_size {
      fail config.invalid("TOKENS", "the token of {school} is over the limit of {max_size} bytes")
    }
  }

  tokens
}

// The setting is either a JSON object, or `school:token` pairs with commas between them.
fn schools_by_token(listed: Str) -> Map<Text, Text> {
  if listed.trim().starts_with("\{") {
    // The parser's own message could quote a token.
    return json.decode<Map<Text, Text>>(listed) catch _ {
      fail config.invalid("TOKENS", "it isn't valid JSON")
    }
  }

  var schools = Map<Text, Text>()
  for pair in listed.split(',') {
    (school, some(token)) = pair.cut(':') else panic("each pair has a colon")
    schools[token] = school
  }

  schools
}

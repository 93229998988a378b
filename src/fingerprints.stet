// What a designer sends with a filing, to say which figures they saw.
import codec
import json
import sha256
import ./ledger { Draft }
import ./summaries { Summary }

// A hash of all that's shown of a draft and its totals. Those are in a fixed order, so it's the
// same after a restart.
pub fn fingerprint_of(id: Str, draft: Draft, summary: Summary) -> Text {
  var hash = sha256.Sha256()
  hash.add(id)
  hash.add(json.encode(draft))
  hash.add(json.encode(summary))
  codec.hex(hash.digest())
}

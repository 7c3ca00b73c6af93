import ./campaigns { Campaign }
import ./parser

// Builds a campaign from its steps, which are separated by semicolons. Its heading is line 1.
pub fn campaign_of(steps: Str, again: Str = "once") -> Campaign {
  text = "campaign a {again}\n{steps.replace("; ", "\n")}\nlimit 1 message in 7 days"
  parser.parse(text).campaigns[0]
}

// The same, in a plan that has the channels `email` and `text`.
pub fn campaign_with_channels(steps: Str) -> Campaign {
  campaign_of("{steps}; channels email text")
}

import ./rules/rate_card { Usd }
import ./rules/wording { dollars }

// A large figure has its tenth of a cent set small, so that $963.236 isn't misread as thousands.
pub view Amount(amount: Usd) {
  text = dollars(amount)

  {text.first_bytes(text.size - 1)}
  <span class="tenth">"{amount.units.abs() % 10}"</span>
}

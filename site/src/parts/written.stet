import ../rules/amount { Amount }

// An amount with its first digit picked out in that digit's color.
pub view Written(amount: Amount) {
  text = amount.written()
  (before, after) = text.cut_text("{amount.first}")

  <span class="written digit-{amount.first}">
    {before} <mark>"{amount.first}"</mark> {after else ""}
  </span>
}

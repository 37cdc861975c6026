import ../rules/verdict
import ../rules/wording

pub view Closing() {
  <footer>
    <h2>"What to take to the audit"</h2>
    <ol>
      <li>
        <h3>"Ask if the test suits"</h3>
        <p>
          "It needs hundreds of amounts that were free to grow, over two laps of the wheel or more."
        </p>
      </li>
      <li>
        <h3>"Look under the spike"</h3>
        <p>"Sort by amount. You'll often find a rent, a subscription or an approval limit."</p>
      </li>
      <li>
        <h3>"Then go and ask"</h3>
        <p>"{wording.caution} Nor does a match clear anyone. The digits only say where to look."</p>
      </li>
    </ol>
    <p class="small-print">
      "This page calls a list a mismatch only if its mean absolute deviation is over "
      "{verdict.widest_close_gap} and its chi-square is over {verdict.chi_square_limit}. These limits, "
      "and those on a list's length and range, are rules of thumb, and your firm may have its own. "
      "The example invoices and exchange rates are made up."
    </p>
  </footer>
}

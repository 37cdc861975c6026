import widgets/toasts
import ./chapters/audit { Audit }
import ./chapters/closing { Closing }
import ./chapters/compare { Compare }
import ./chapters/disturb { Disturb }
import ./chapters/grow { Grow }
import ./chapters/invent { Invent }
import ./chapters/opening { Opening }
import ./parts/chapter { Part }

view Page() {
  <nav aria-label="Chapters">
    <a class="home" href="#top">"Why Ones Come First"</a>
    for part in Part.all { <a href="#{part.name}">{part.label}</a> }
  </nav>
  <main id="top">
    <Opening/>
    <Invent/>
    <Grow/>
    <Compare/>
    <Disturb/>
    <Audit/>
    <Closing/>
  </main>
  <toasts.ToastList/>
}

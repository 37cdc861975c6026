import widgets/toasts
import ./chapters/audit { Audit }
import ./chapters/compare { Compare }
import ./chapters/disturb { Disturb }
import ./chapters/grow { Grow }
import ./chapters/invent { Invent }
import ./parts/chapter { Part }

view Page() {
  <nav aria-label="Chapters">
    <a class="home" href="#top">"Why Ones Come First"</a>
    for part in Part.all { <a href="#{part.name}">{part.label}</a> }
  </nav>
  <main id="top">
    <h1>"Why Ones Come First"</h1>
    <Invent/>
    <Grow/>
    <Compare/>
    <Disturb/>
    <Audit/>
  </main>
  <toasts.ToastList/>
}

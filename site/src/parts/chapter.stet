pub table Part | label: Str   | title: Str {
  invent       | "Invent"     | "Make up twenty invoices"
  grow         | "Grow"       | "Watch one invoice grow"
  compare      | "Compare"    | "Now grow a thousand"
  disturb      | "Disturb"    | "Break the pattern, innocently"
  audit        | "Test yours" | "Test your own amounts"
}

// A numbered section of the page, which the bar at the top links to.
pub view Chapter(part: Part, intro: view(), children: view()) {
  <section id={part.name} aria-label={part.title}>
    <header>
      <span class="ordinal" aria-hidden="true">"{Int(part) + 1}"</span>
      <h2>{part.title}</h2>
      <p>intro()</p>
    </header>
    children()
  </section>
}

stet 56 sha384:658c0ceddce032c2ec93ad0d6c2df790ca35b82e3f3ce2910de0543e517042ed50e513aa28f6096ac7d51be6bb79e9c1

// The sites that the page may load from or send to. It checks each address against this as it runs (stet doc NEEDS, Pages).
limits site
  may connect to self

  // Pasted amounts are never saved or sent. The one chapter that saves can't read them, and the
  // chapters that can read them can't call it.
  nobody may use Http, Nav, Dom.load
  only site/src/chapters/invent may use Storage
  only site/src/chapters/audit, site/src/chapters/details, site/src/chapters/finding_rows, site/src/chapters/paste_box may use site/src/chapters/pasted.stet
  only site/src/app, site/src/chapters/compare may use site/src/chapters/invent.stet

ui site/

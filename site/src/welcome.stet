// What a visitor sees around the forms for signing in and choosing a password.
import ./layout { Layout }

pub view Entrance(children: view()) in Layout { <Stage>children()</Stage> }

pub view Stage(children: view()) {
  <div class="entrance">
    <aside class="stage dark">
      <Rig/>
      <h1>"Who has spare lights?"</h1>
      <p>
        "When a big show empties your shelves, post what you need. It goes only to the partners who have it free on those dates, and nobody sees your stock or your bookings."
      </p>
    </aside>
    <main class="stack">children()</main>
  </div>
}

// A truss with five lamps, whose beams cross on the stage.
view Rig() {
  <svg class="rig" viewBox="0 0 600 420" preserveAspectRatio="xMidYMin slice" aria-hidden="true">
    <path class="truss" d="M0 14H600M0 38H600"/>
    for bay in 0..15 { <path class="truss" d="M{bay * 40} 38l20 -24l20 24"/> }
    for lamp in 0..5 {
      <g
        class="lamp lamp-{lamp}"
        transform="translate({100 + lamp * 100} 56) rotate({(lamp - 2) * 17})"
      >
        <path class="beam" d="M-9 20H9L78 420H-78Z"/>
        <rect x="-13" y="-14" width="26" height="34" rx="6"/>
        <ellipse class="lens" cy="20" rx="10" ry="3"/>
      </g>
    }
  </svg>
}

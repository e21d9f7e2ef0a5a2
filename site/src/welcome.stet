// What a visitor sees.
import ./sign_in { SignInForm }

pub view Welcome() {
  <main class="welcome">
    <div class="stack">
      <p class="eyebrow">"Orchestral hire library · Prague"</p>
      <h1>"Keep our pencil marks"</h1>
      <MarkedStave/>
      <p>
        "Bowing a set of parts takes days. Tell us how long to keep your marks, and nobody else will be lent that set until then. When you play the piece again, we'll try to send you the very same copies."
      </p>
    </div>
    <SignInForm/>
  </main>
}

// A printed line of music, with bowings and a hairpin penciled in.
view MarkedStave() {
  <svg viewBox="0 0 420 130" role="img" aria-label="A line of music with pencil marks">
    <g class="print">
      <path d="M0 45H420M0 55H420M0 65H420M0 75H420M0 85H420M1 45V85M210 45V85M419 45V85"/>
      for i, y in [65, 55, 55, 65, 60, 55, 45, 55] key i {
        x = 32 + i * 51
        <ellipse cx={x} cy={y} rx="6.5" ry="4.6" transform="rotate(-20 {x} {y})"/>
        <path d="M{x - 6} {y + 1}v31"/>
      }
    </g>
    <g class="pencil">
      <path d="M25 33l1-13 14-1-1 14M26 22l13-1M127 17l7 17 8-18M229 33l1-14 14 1v13M230 22h13"/>
      <path d="M86 44q22-16 44-2M288 42q22-22 48-10M330 106l-150 8 151 10"/>
      <path d="M366 22c2-11 17-10 16 1s-17 10-16-1M389 22c2-11 17-10 16 1s-17 10-16-1M382 20q3-4 7 0"/>
    </g>
  </svg>
}

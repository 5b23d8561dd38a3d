// The three cooks' portraits.
import ../rules/ticket { Cook }

pub view Portrait(cook: Cook, is_pleased: Bool) {
  <svg class="portrait {cook.name}" viewBox="0 0 120 120" aria-hidden="true">
    <rect class="backdrop" width="120" height="120"/>
    match cook {
      :odile => <path class="hair" d="M35 50c-9 10-9 30 0 36h50c9-6 9-26 0-36z"/>
      :wen => <g class="hair"><circle cx="36" cy="36" r="11"/><circle cx="84" cy="36" r="11"/></g>
      :bashir => {}
    }
    <path class="whites" d="M16 124c0-20 16-29 44-29s44 9 44 29z"/>
    <path class="skin" d="M51 82h18v16H51z"/>
    <path class="scarf" d="M46 94q14 7 28 0l1 6-12 6 5 12-8-4-8 4 5-12-12-6z"/>
    <g class="skin">
      <circle cx="37" cy="66" r="5"/>
      <circle cx="83" cy="66" r="5"/>
      <rect x="37" y="36" width="46" height="54" rx="23"/>
    </g>
    match cook {
      :odile => <Odile/>
      :bashir => <Bashir/>
      :wen => <Wen/>
    }
    <Expression is_pleased={is_pleased}/>
  </svg>
}

view Expression(is_pleased: Bool) {
  <g class="cheeks"><circle cx="45" cy="72" r="4"/><circle cx="75" cy="72" r="4"/></g>
  <g class="eyes"><circle cx="50" cy="63" r="2.3"/><circle cx="70" cy="63" r="2.3"/></g>
  <path class="line nose" d="M60 65q3 6-1 7"/>
  if is_pleased {
    <path class="line" d="M45 55q5-3 9-1M66 54q4-2 9 1"/>
    <path class="smile" d="M52 77h16q-1 7-8 7t-8-7z"/>
  } else {
    <path class="line" d="M45 54l9 2M66 54q4-5 9-2"/>
    <path class="line mouth" d="M54 81q6-3 12-1"/>
  }
}

view Odile() {
  <path class="hair" d="M36 60q0-18 10-18h28q10 0 10 18-5-6-8-12H44q-3 6-8 12z"/>
  <path
    class="whites"
    d="M39 46V30c-14-6-7-24 6-20 5-10 25-10 30 0 13-4 20 14 6 20v16q-21-4-42 0z"
  />
  <path class="pleats" d="M39 36q21-4 42 0M50 31V20M60 30V16M70 31V20"/>
  <path class="glasses" d="M57 63a7 7 0 1 0 0 .1h6a7 7 0 1 0 0-.2"/>
}

view Bashir() {
  <path class="hair" d="M37 62q4 14 12 13 11-4 22 0 8 1 12-13 3 33-23 34-26-1-23-34z"/>
  <ellipse class="skin" cx="60" cy="81" rx="10" ry="4.5"/>
  <path class="scarf" d="M36 52q-1-24 24-24t24 24q-24-9-48 0zM83 46l14-5-3 9 6 7-17-5z"/>
  <path class="pleats" stroke-dasharray="0.1 7" d="M42 43q18-8 37 0M49 35q11-4 23 0"/>
}

view Wen() {
  <path class="hair" d="M36 64q-3-31 24-31t24 31q-5-6-6-14H42q-1 8-6 14z"/>
  <path class="whites" d="M41 41l2-17q17-6 34 0l2 17q-19-5-38 0z"/>
  <path class="flour" d="M71 73l7-3"/>
}

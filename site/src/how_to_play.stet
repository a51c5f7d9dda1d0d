// The rules, as a newcomer needs them.

pub view HowToPlay() {
  <ol class="steps">
    <li>
      <b>"Fill the line."</b>
      "Pick words from the host's list. The spaces stretch to fill the width, but only so far."
    </li>
    <li>
      <b>"Go long, and go even."</b>
      "A word scores its length times itself, the first time that anyone sets it. Three words or more with equal spaces earn half as much again."
    </li>
    <li>
      <b>"Get there first."</b>
      "Everyone shares one case. Your line locks up its letters while it waits, and a line that's short of even one takes none."
    </li>
    <li>
      <b>"Wait for the press."</b>
      "The host prints the oldest line, which frees its letters and banks its points. Once it has waited five minutes, anyone in the shop may print it. When the page is done, the most points win."
    </li>
  </ol>
}

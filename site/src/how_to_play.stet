// The rules, as a newcomer needs them.

pub view HowToPlay() {
  <ol class="steps">
    <li>
      <b>"Fill the line."</b>
      "Pick words from the host's list. The spaces stretch to fill the width, but only so far."
    </li>
    <li>
      <b>"Go long, and go even."</b>
      "A word scores its length times itself, the first time that anyone sets it on the page. Three words or more with equal spaces earn half as much again."
    </li>
    <li>
      <b>"Get there first."</b>
      "Everyone shares one case. Your line locks up its letters while it waits, and a line that's short of even one takes none. While a page is taking lines, the host can pick a letter in the case and change its supply, and everyone is told."
    </li>
    <li>
      <b>"Wait for the press."</b>
      "The host prints the oldest line, which frees its letters and banks its points. Once it has waited five minutes, anyone in the shop may print it."
    </li>
    <li>
      <b>"Make your share count."</b>
      "If the lines are shared out, everyone gets the same number on each page. You can go beyond yours once everyone has had theirs, or after five minutes without a new line."
    </li>
    <li>
      <b>"Win the match."</b>
      "A match has up to nine pages, with a break between them. Each starts with a full case, and every word scores afresh. The highest total wins."
    </li>
  </ol>
}

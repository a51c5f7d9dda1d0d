// What a visitor sees, at whatever address they came to.
import ../../share/letters { Word }
import ../../share/setup { Setup, Sort }
import ./founding
import ./how_to_play { HowToPlay }
import ./lines { MetalLine }
import ./sign_in { SignInForm }

const name: List<Word> = ["out", "of", "sorts"]

// The name's letters are 40 units wide, which leaves 3 for each space.
const name_setup = Setup {
  words: name,
  sorts: founding.book_widths.map(width => Sort { width, supply: 3 }),
  line_width: 46,
  min_space: 3,
  max_space: 3,
  page_length: 1,
  allowance: 1,
}

pub view Welcome() {
  <main class="flow">
    <div class="welcome">
      <div>
        <div class="name"><MetalLine setup={name_setup} words={name} spaces={[3, 3]}/></div>
        <p>
          "A word game for rival printers who share one case of metal type. Set your line before somebody takes the last q."
        </p>
      </div>
      <SignInForm/>
    </div>
    <section><h2>"How to play"</h2><HowToPlay/></section>
  </main>
}

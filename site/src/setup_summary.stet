// A page's setup, as it's shown before that page starts.
import ../../share/setup { Setup }
import ./phrases

pub view Terms(setup: Setup, page_count: Int) {
  <dl class="stats">
    <div><dt>"Line width"</dt><dd>"{setup.line_width}"</dd></div>
    <div><dt>"Spaces"</dt><dd>{phrases.space_range(setup)}</dd></div>
    <div><dt>"Lines on the page"</dt><dd>"{setup.page_length}"</dd></div>
    <div><dt>"Waiting lines each"</dt><dd>"{setup.allowance}"</dd></div>
    <div><dt>"Pages"</dt><dd>"{page_count}"</dd></div>
    <div>
      <dt>"Lines shared out"</dt>
      <dd>
        {if setup.is_shared { "Yes" } else { "No" }}
      </dd>
    </div>
  </dl>
}

pub view ListedWords(setup: Setup) {
  <section class="panel after-wall">
    <h2>{setup.words.size.with_noun("word", "words")}</h2>
    <p class="word-list">{setup.words.join(" ")}</p>
  </section>
}

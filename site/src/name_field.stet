// The field for a shop's name. If the shop is renamed elsewhere meanwhile, Stet's notice quotes the
// new name just as it was typed, which could turn round the text beside it. So this draws its own.
import editing { Draft }
import notices { Notices }
import ../../share/names
import ../../share/plan { Plan }
import ./layout { Field }

pub view NameField(edit draft: Draft<Plan>) {
  <div>
    <Field label="Shop name" dir="auto" value={edit @draft.title} required autocomplete="off"/>
    <NameNotices/>
  </div>
}

view NameNotices() {
  <Notices field="title">
    view show(notice) {
      <small class="field-error">
        "{isolate_quoted_name(notice.text)} "
        if not notice.quote.is_empty() { <q>{names.shown(notice.quote)}</q> " " }
        <notices.Buttons notice={notice}/>
      </small>
    }
  </Notices>
}

// The sentence is Stet's: "This changed to “NAME” while you were editing." A name may have quotes
// of its own, so it's taken to run from the first “ to the last ”.
//
// A sentence with no such pair, as the field's other notices are, is left as it is. So if Stet
// rewords this one without them, the name is no longer isolated, and screens/naming.tests fails.
fn isolate_quoted_name(sentence: Str) -> Text {
  (before, some(rest)) = sentence.cut_text("“") else return sentence
  after = rest.split_text("”").last() else return sentence
  name = rest.strip_suffix("”{after}") else return sentence
  "{before}“{names.shown(name)}”{after}"
}

expect isolate_quoted_name("Now “a “ש” b”.") == "Now “\u{2068}a “ש” b\u{2069}”."
expect isolate_quoted_name("Now 'ש'.") == "Now 'ש'." and isolate_quoted_name("Now “ש") == "Now “ש"

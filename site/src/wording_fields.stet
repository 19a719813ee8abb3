// The fields that the forms about a name share.
import editing { Draft }
import ../../share/names { Name }
import ../../src/records { Wording }
import ./comparison { Comparison }
import ./layout { Field }

// A browser that corrected or filled these would change the very spelling that's in question.
pub view NameFields(which: Str, edit name: Draft<Name>) {
  <div class="columns" spellcheck="false">
    <Field
      label="{which} given names"
      autocomplete="off"
      autocorrect="off"
      value={edit @name.given}
      required
    />
    <Field
      label="{which} family name"
      autocomplete="off"
      autocorrect="off"
      value={edit @name.family}
      required
    />
  </div>
}

pub view WordingFields(booked: Name?, edit wording: Draft<Wording>) {
  <hgroup>
    <h2>"The correct name"</h2>
    <p>"Write it as your passport does, with any middle name among the given names."</p>
  </hgroup>
  <NameFields which="Correct" name={edit @wording.names[0].name}/>
  if booked is some(from) and @wording.names[0].name.value() is some(wanted) {
    <Comparison booked={from} wanted={wanted}/>
  }
  <Field label="Date of your next flight" type="date" value={edit @wording.departs} required/>
  <div>
    <label>
      "Anything we should know? (optional)" <textarea value={edit @wording.message}></textarea>
    </label>
  </div>
}

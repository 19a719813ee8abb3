// The fields that the forms about a name share.
import editing { Draft }
import ../../share/names { Name, NamePart }
import ../../src/records { Wording }
import ./comparison { Comparison }
import ./layout { Field }

// A browser that corrected or filled these would change the very spelling that's in question.
// In a party, `whose` tells one passenger's fields from another's.
pub view NameFields(
  which: Str,
  whose: Text? = none,
  edit given: Draft<NamePart>,
  edit family: Draft<NamePart>,
) {
  <div class="columns" spellcheck="false">
    <Field
      label="{which} given names"
      aria-label={whose.map(it => "{it}: {which} given names")}
      autocomplete="off"
      autocorrect="off"
      value={edit @given}
      required
    />
    <Field
      label="{which} family name"
      aria-label={whose.map(it => "{it}: {which} family name")}
      autocomplete="off"
      autocorrect="off"
      value={edit @family}
      required
    />
  </div>
}

pub view WordingFields(booked: Name?, edit wording: Draft<Wording>) {
  <hgroup>
    <h2>"The correct name"</h2>
    <p>"Write it as your passport does, with any middle name among the given names."</p>
  </hgroup>
  <NameFields
    which="Correct"
    given={edit @wording.names[0].name.given}
    family={edit @wording.names[0].name.family}
  />
  if booked is some(from) and @wording.names[0].name.value() is some(wanted) {
    <Comparison booked={from} wanted={wanted}/>
  }
  <Field label="Date of your next flight" type="date" value={edit @wording.departs} required/>
  <div>
    <label>
      "Anything we should know? (optional)" <textarea value={edit @wording.message}></textarea>
    </label>
  </div>
}

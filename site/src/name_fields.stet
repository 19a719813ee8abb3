// The two fields of a name, for every form that takes one.
import editing { Draft }
import ../../share/names { NamePart }
import ./layout { Field }

// A browser that corrected or filled these would change the very spelling that's in question.
// In a party, `whose` tells one passenger's fields from another's.
pub view NameFields(
  which: Str,
  whose: Text? = none,
  edit given: Draft<NamePart>,
  edit family: Draft<NamePart>,
) {
  <div class="columns" spellcheck="false">
    <Field
      label="{which} given names"
      aria-label={whose.map(it => "{it}: {which} given names")}
      autocomplete="off"
      autocorrect="off"
      value={edit @given}
      required
    />
    <Field
      label="{which} family name"
      aria-label={whose.map(it => "{it}: {which} family name")}
      autocomplete="off"
      autocorrect="off"
      value={edit @family}
      required
    />
  </div>
}

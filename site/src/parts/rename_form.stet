import unicode
import ../rules/ids { FamilyId }
import ../rules/refusal { Refusal }
import ../store
import ./form_dialog { FormDialog }

pub view RenameForm(family: FamilyId, on.close) {
  var name = store.bank.catalog.family_name(family)
  var problem: Refusal? = none

  fn save() {
    rename(family, unicode.trim(@name)) catch refusal {
      @problem = refusal
      return
    }

    on.close()
  }

  <FormDialog
    title="Rename this family"
    accept="Save"
    problem={@problem}
    on.accept={save()}
    on.close={on.close()}
  >
    <label>"Name" <input autofocus value={edit @name}/></label>
  </FormDialog>
}

fn rename(family: FamilyId, name: Str) {
  store.change("The family was renamed.", (edit bank, _) => bank.rename_family(family, name))
}

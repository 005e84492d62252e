import unicode
import ../rules/ids { FamilyId }
import ../rules/refusal { Refusal, check_unchanged }
import ../store
import ./form_dialog { FormDialog }

pub view RenameForm(family: FamilyId, on.close) {
  var opened = store.bank.catalog.family_name(family)
  var name = @opened
  var problem: Refusal? = none

  fn save() {
    rename(family, @opened, unicode.trim(@name)) catch refusal {
      @problem = refusal
      return
    }

    on.close()
  }

  <FormDialog
    title="Rename this family"
    accept="Save"
    problem={@problem}
    on.accept={save()}
    on.close={on.close()}
  >
    <label>"Name" <input autofocus value={edit @name}/></label>
  </FormDialog>
}

fn rename(family: FamilyId, opened: Text, name: Str) {
  store.change("The family was renamed.", (edit bank, _) => {
    check_unchanged(opened, bank.catalog.families_in_use().get(family))
    bank.rename_family(family, name)
  })
}

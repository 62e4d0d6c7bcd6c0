// The form in which a farmer registers their farm, and later edits it.
import editing { Draft }
import messages { translate }
import text_search
import widgets/combobox
import widgets/toasts
import ../../share/departments
import ../../share/profile { Parlor, Profile }
import ../../src/farms
import ./layout { Field }
import ./words

pub view ProfileForm(saved: Profile?, on.save) {
  var draft = Draft.of(saved)

  <form
    edits={edit @draft}
    key={1}
    on.submit={
      await Server.farms.save(form)
      toasts.show(translate("Your farm has been saved."), kind: :success)
      await on.save()
    }
  >
    <div class="fields">
      <Field label={translate("Farm name")} value={edit @draft.name} required/>
      <Field label={translate("Town")} value={edit @draft.town} required/>
      <DepartmentField code={edit @draft.department} saved={saved?.department}/>
    </div>
    <div class="fields">
      <Field label={translate("Goats in milk")} type="number" value={edit @draft.goats} required/>
      <div>
        <label>
          {translate("Milkings per day")}
          <select value={edit @draft.milkings_per_day}>
            for count in 1..=3 {
              <option value="{count}">{words.milkings_per_day(count)}</option>
            }
          </select>
        </label>
      </div>
      <div>
        <label>
          {translate("Your parlor")}
          <select value={edit @draft.parlor} required>
            <option value=""></option>
            for kind in Parlor.all { <option value={kind.name}>{words.parlor(kind)}</option> }
          </select>
        </label>
      </div>
    </div>
    <fieldset>
      <legend>{translate("Parlors that you can run on your own")}</legend>
      <div class="choices">
        for kind in Parlor.all {
          <label>
            <input type="checkbox" value={kind.name} checked={edit @draft.can_run}/>
            {words.parlor(kind)}
          </label>
        }
      </div>
    </fieldset>
    <div>
      <label>
        {translate("About the farm")}
        <textarea
          value={edit @draft.about}
          placeholder={translate(
            "Breed, cheese making, where a helper would stay… Other farmers can read this."
          )}
        ></textarea>
      </label>
    </div>
    if saved is not none {
      <small class="muted">
        {translate(
          "If you change anything but the number of goats or the description, your farm waits for approval again."
        )}
      </small>
    }
    <footer><button class="primary">{translate("Save my farm")}</button></footer>
  </form>
}

view DepartmentField(edit code: Draft<departments.Code>, saved: departments.Code?) {
  var search = ""
  live options =
    departments.all.map(as_option).filter(it => text_search.contains(it.label, @search))

  <div>
    <label>
      {translate("Department")}
      <combobox.SelectField
        value={edit @code}
        options={@options}
        saved={saved.map(it => as_option(departments.with_code(it)))}
        mode={:auto_highlight}
        on.search={@search = value}
        required
      />
    </label>
  </div>
}

fn as_option(department: departments.Department) -> combobox.Option {
  combobox.Option { value: department.code, label: "{department.code} {department.name}" }
}

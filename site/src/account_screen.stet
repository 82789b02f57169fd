// A user's own account, and for an admin, the office's time zone.
import editing { Draft }
import widgets/toasts
import ../../src/account { UserName }
import ../../src/office
import ./layout { Field, Heading }
import ./shell { Shell }

view AccountScreen() at "/account" in Shell {
  live me = await Server.account.me()
  live clock = await Server.office.clock()
  live zones = await Server.office.zones()

  <Heading title="Settings" hint="All times are shown in the office's zone, {@clock.zone}."/>
  <div class="stack settings">
    if @me.is_admin { <ZoneForm zone={@clock.zone} zones={@zones}/> }
    <NameForm name={@me.name}/>
    <PasswordForm/>
  </div>
}

view ZoneForm(zone: Text, zones: List<Text>) {
  var draft = Draft.of(zone)

  <form
    class="card"
    edits={edit @draft}
    key={1}
    on.submit={
      await Server.office.set_zone(form)
      toasts.show("The time zone has been saved.", kind: :success)
    }
  >
    <label>
      "Office time zone"
      <select value={edit @draft}>
        for name in zones { <option value={name}>{name.replace("_", " ")}</option> }
      </select>
    </label>
    <footer><button>"Save time zone"</button></footer>
  </form>
}

view NameForm(name: UserName) {
  var draft = Draft.of(name)

  <form
    class="card"
    edits={edit @draft}
    key={1}
    on.submit={
      await Server.account.rename(form)
      toasts.show("Your name has been saved.", kind: :success)
    }
  >
    <Field label="Your name" value={edit @draft} required/>
    <footer><button>"Save name"</button></footer>
  </form>
}

view PasswordForm() {
  <form
    class="card"
    on.submit={
      await Server.account.change_password(form)
      form.reset()
      toasts.show("Your password has been changed.", kind: :success)
    }
  >
    <Field
      label="Current password"
      name="old_password"
      type="password"
      required
      autocomplete="current-password"
    />
    <Field
      label="New password"
      name="new_password"
      type="password"
      required
      autocomplete="new-password"
    />
    <footer><button>"Change password"</button></footer>
  </form>
}

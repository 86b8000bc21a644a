// Where the parent gives each child an account.
import icons { Icon }
import locale
import widgets/dialog
import widgets/toasts
import ../../src/family { ListedChild }
import ./form_dialog { FormButtons, FormDialog }
import ./layout { Field, Shell }

view FamilyScreen() at "/family" in Shell {
  live children = await Server.family.children()
  live time_zone = await Server.family.time_zone()
  var is_adding = false

  <title>"Family"</title>
  <header>
    <hgroup>
      <h1>"Family"</h1>
      <p>"Each child signs in here with a username, and sees only their own requests."</p>
    </hgroup>
    <button class="primary" on.click={@is_adding = true}>
      <Icon name={icons.user_plus}/>
      "Add a child"
    </button>
  </header>
  if @children.is_empty() {
    <p class="empty">"Add your first child. They don't need an email address."</p>
  } else {
    <ul class="list">
      for child in @children { <ChildRow child={child}/> }
    </ul>
  }
  <TimeZone name={@time_zone}/>
  if @is_adding { <NewChildDialog on.close={@is_adding = false}/> }
}

view ChildRow(child: ListedChild) {
  var is_setting_password = false

  <li>
    <span class="initial child-{child.color}" aria-hidden="true">{initial(child.name)}</span>
    <div><strong>{child.name}</strong> <small>"Signs in as {child.username}"</small></div>
    <button
      class="ghost"
      aria-label="New password for {child.name}"
      on.click={@is_setting_password = true}
    >
      "New password"
    </button>
    <button
      class="ghost icon"
      aria-label="Remove {child.name}"
      data-tip="Remove"
      on.click={
        detail = "Their account and all their requests will be deleted for good."
        if await dialog.confirm(
          "Remove {child.name}?",
          detail,
          accept: "Remove",
          is_destructive: true,
        ) {
          await Server.family.remove_child(child.id)
        }
      }
    >
      <Icon name={icons.trash_2}/>
    </button>
    if @is_setting_password {
      <PasswordDialog child={child} on.close={@is_setting_password = false}/>
    }
  </li>
}

view TimeZone(name: Str) {
  <section>
    <h2>"Time zone"</h2>
    <p>"Your family's times are in {name.replace("_", " ")}."</p>
    if locale.zone_name() == name {
      <p class="muted">"If you move, come back here on a device that has the new zone."</p>
    } else if locale.zone_name() is some(here) {
      <p>
        <button
          on.click={
            detail = "Deadlines and slots stay at the same moments, so their clock times may read differently."
            if await dialog.confirm("Change your time zone?", detail, accept: "Change it") {
              await Server.family.set_time_zone(here)
            }
          }
        >
          "Use this device's, {here.replace("_", " ")}"
        </button>
      </p>
    }
  </section>
}

fn initial(name: Str) -> Text {
  for letter in name.trim().chars { return "{letter}" }
  ""
}

view NewChildDialog(on.close) {
  <FormDialog title="Add a child" on.close={on.close()}>
    <form
      on.submit={
        _ = await Server.family.add_child(form)
        on.close()
      }
    >
      <Field label="Their name" name="name" required autocomplete="off" autofocus/>
      <Field
        label="Their username"
        name="username"
        required
        autocomplete="off"
        autocapitalize="none"
      />
      <ChildPassword/>
      <FormButtons label="Add child" on.cancel={on.close()}/>
    </form>
  </FormDialog>
}

view PasswordDialog(child: ListedChild, on.close) {
  <FormDialog title="A new password for {child.name}" on.close={on.close()}>
    <form
      on.submit={
        await Server.family.set_password(child.id, form)
        toasts.show("{child.name} can sign in with the new password.", kind: :success)
        on.close()
      }
    >
      <ChildPassword/>
      <FormButtons label="Set password" on.cancel={on.close()}/>
    </form>
  </FormDialog>
}

// The password is shown as it's typed, since the parent has to pass it on.
view ChildPassword() {
  <div>
    <label>
      "Their password"
      <input name="password" required autocomplete="off" autocapitalize="none" data-never-store=""/>
      <small>"At least 8 characters. They can change it once they've signed in."</small>
    </label>
  </div>
}

// Adding a candidate, and editing their details.
import editing { Draft }
import router
import widgets/dialog
import ../../src/candidates { Details, Profile }
import ./layout { DialogButtons, Field }

pub view NewCandidateDialog(on.close) {
  var draft = Draft<Details>.blank()

  <dialog.Dialog aria-label="New candidate" on.close={on.close()}>
    <form
      edits={edit @draft}
      key={1}
      on.submit={
        id = await Server.candidates.add(form)
        router.push("/candidates/{id}")
      }
    >
      <h2>"New candidate"</h2>
      <CandidateFields details={edit @draft}/>
      <DialogButtons accept="Add candidate" on.close={on.close()}/>
    </form>
  </dialog.Dialog>
}

pub view EditCandidateDialog(profile: Profile, on.close) {
  var draft = Draft.of(profile.details)

  <dialog.Dialog aria-label="Edit details" on.close={on.close()}>
    <form
      edits={edit @draft}
      key={profile.id}
      on.submit={
        await Server.candidates.update(profile.id, form)
        on.close()
      }
    >
      <h2>"Edit details"</h2>
      <CandidateFields details={edit @draft}/>
      <DialogButtons accept="Save" on.close={on.close()}/>
    </form>
  </dialog.Dialog>
}

view CandidateFields(edit details: Draft<Details>) {
  <Field label="Name" value={edit @details.name} required autocomplete="off"/>
  <Field label="Email" type="email" value={edit @details.email} required autocomplete="off"/>
  <Field label="Position" value={edit @details.position} placeholder="Backend engineer"/>
  <label>
    "Briefing for interviewers"
    <textarea
      rows="3"
      value={edit @details.briefing}
      placeholder="Where to meet, and what to look for"
    ></textarea>
  </label>
}

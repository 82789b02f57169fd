// One candidate, as a recruiter sees them.
import calls
import icons { Icon }
import router
import widgets/dialog
import widgets/menus
import ../../src/candidates { Profile }
import ./candidate_forms { EditCandidateDialog }
import ./layout { Heading }
import ./shell { Shell }

view CandidateScreen(id: Text) at "/candidates/{id}" in Shell {
  live profile = await Server.candidates.one(id)
  live details = @profile.details
  live about =
    [Text(@details.position), "{@details.email}"].filter(part => not part.is_blank()).join(" · ")

  <Heading title={@details.name} hint={@about}><CandidateMenu profile={@profile}/></Heading>
  if not @details.briefing.is_blank() { <p class="briefing">{@details.briefing}</p> }
}

view CandidateMenu(profile: Profile) {
  live decision = calls.deciding_on(profile)
  var is_editing = false

  action delete() {
    skip if running

    detail = "Their details, days and history will be erased, and their interviewers released."
    if await dialog.confirm(
      "Delete {profile.details.name}?",
      detail,
      accept: "Delete",
      is_destructive: true,
    ) {
      await Server.candidates.delete(@decision.seen)
      router.replace("/candidates")
    }
  }

  <menus.Menu class="icon" aria-label="Candidate options">
    view label() { <Icon name={icons.ellipsis}/> }
    <menus.MenuItem on.click={@is_editing = true}>"Edit details"</menus.MenuItem>
    <menus.MenuItem on.click={delete()}>"Delete candidate"</menus.MenuItem>
  </menus.Menu>
  if @is_editing {
    <EditCandidateDialog profile={profile} on.close={@is_editing = false}/>
  }
}

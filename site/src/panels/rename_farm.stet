// A form for a farm's name.
import widgets/dialog { Dialog }
import ../plan { FarmName }
import ../rules/farms { Farm }
import ../workspace

pub view RenameFarm(farm: Farm, on.close) {
  // These stay as they were, even if another tab opens a different valley.
  var valley = workspace.valley_name
  var name: FarmName = workspace.name_of(farm)

  <Dialog aria-label="Rename a farm" on.close={on.close()}>
    <form
      on.submit={
        workspace.rename(@valley, farm, @name)
        on.close()
      }
    >
      <h2>"Rename a farm in {@valley.label}"</h2>
      <label>
        "Name"
        <input aria-label="Name" autofocus placeholder={farm.first_name} value={edit @name}/>
        <small>"Up to 30 characters. Leave it blank for “{farm.first_name}”."</small>
      </label>
      <footer>
        <button type="button" on.click={on.close()}>"Cancel"</button>
        <button class="primary">"Save the name"</button>
      </footer>
    </form>
  </Dialog>
}

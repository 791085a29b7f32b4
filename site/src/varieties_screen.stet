// The list of the varieties on trial.
import ../../src/varieties { ListedVariety }
import ./season_layout { SeasonLayout }

view Varieties(season_id: Text) at "/seasons/{season_id}/varieties" in SeasonLayout {
  live listed = await Server.varieties.list(season_id)

  <ul class="list">
    for variety in @listed { <VarietyRow variety={variety}/> }
  </ul>
}

view VarietyRow(variety: ListedVariety) {
  <li>
    <div><strong>{variety.details.name}</strong></div>
    if variety.is_standard { <span class="badge primary">"Standard"</span> }
  </li>
}

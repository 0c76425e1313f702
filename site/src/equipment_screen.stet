// The catalog: every recorder and microphone.
import /share/gear { Kind }
import /src/catalog
import ./layout { Shell }
import ./pictures { GearPicture }

view EquipmentScreen() at "/" in Shell {
  live shelves = await Server.catalog.list()
  live listed = @shelves.listings.map(listing => listing.gear)

  <title>"Equipment"</title>
  <h1>"Equipment"</h1>
  if @listed.is_empty() { <p class="empty">"The cupboard is empty so far."</p> }
  for kind in Kind.all if @listed.any(gear => gear.kind == kind) {
    <h2>{kind.plural}</h2>
    <ul class="tiles">
      for gear in @listed if gear.kind == kind {
        <li class="card thing">
          <GearPicture gear={gear}/>
          <div><h3>{gear.name}</h3><p class="muted">{gear.description}</p></div>
        </li>
      }
    </ul>
  }
}

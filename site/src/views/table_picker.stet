// A place card for each table.
import icons { Icon }
import ../rules/tables { Table }
import ../state/game
import ../state/place_cards
import ../state/saves
import ./planner { Planner }

pub view TablePicker() {
  var is_planning = false

  <nav aria-label="Tables">
    for index, table in tables.all key index { <PlaceCard table={table}>"{index + 1}"</PlaceCard> }
    for table in place_cards.added_tables key table.id.key {
      <PlaceCard table={table}>
        <Icon name={if table.origin == :friend { icons.mail } else { icons.house }}/>
      </PlaceCard>
    }
    <button class="ghost small" aria-label="Lay your own" on.click={@is_planning = true}>
      <Icon name={icons.plus}/><span class="wide-only">"Lay your own"</span>
    </button>
  </nav>
  if @is_planning { <Planner on.close={@is_planning = false}/> }
}

view PlaceCard(table: Table, children: view()) {
  live is_solved = saves.is_solved(table.id)

  <button
    class="plain place-card"
    class.solved={@is_solved}
    aria-label={if @is_solved { "{table.name}, solved" } else { table.name }}
    aria-current={game.table.id == table.id}
    data-tip="{table.name}, for {table.puzzle.answer.setting.singers()} voices"
    on.click={game.sit_at(table)}
  >
    children()
  </button>
}

pub view NextTable() {
  index = tables.all.find_where(table => table.name == game.table.name) else return
  next = tables.all.get(index + 1) else return

  <button on.click={game.sit_at(next)}>"Next table"<Icon name={icons.arrow_right}/></button>
}

// The classification as a tree, which a search can narrow down.
import text_search
import extra/tree_view { Item }
import /site/src/classification { Entry }
import /site/src/codes
import /site/src/shelf

// Keeps the entries that have a matching name, and the groups that they're in.
fn search(entries: [Entry], query: Str) -> List<Entry> {
  found = entries.filter(entry => entry.all_names().any(name => text_search.contains(name, query)))
  entries.filter(entry => found.any(inner => codes.contains(entry.code, inner.code)))
}

fn items_in(group: [Int], entries: [Entry]) -> List<Item> {
  entries.filter(entry => codes.parent(entry.code) == group).map(entry => Item {
    id: entry.id,
    label: entry.label,
    detail: codes.text(entry.code),
    is_branch: entry.is_group,
    children: if entry.is_group { items_in(entry.code, entries) } else { [] },
  })
}

pub view Outline(selected: Str?, on.select: Text) {
  var query = ""
  live all = shelf.known.in_order()
  live shown = if @query.is_blank() { @all } else { search(@all, @query.trim()) }
  live items = items_in([], @shown)
  live groups = @shown.filter(entry => entry.is_group).map(entry => entry.id)

  <input type="search" aria-label="Find a name" placeholder="Find a name" value={edit @query}/>
  if @shown.is_empty() {
    <p class="muted">"No entry has such a name."</p>
  } else if @query.is_blank() {
    <tree_view.Tree
      class="tree"
      label="Classification"
      items={@items}
      selected={selected}
      selects_branches={true}
      on.select={on.select(value)}
    />
  } else {
    <tree_view.Tree
      class="tree"
      label="Matching entries"
      items={@items}
      open={@groups}
      selected={selected}
      selects_branches={true}
      on.select={on.select(value)}
    />
  }
}

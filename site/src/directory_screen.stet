// Every member, to search for the people whom you know.
import extra/data_table { DataTable, FilterOption, Query }
import ../../share/career_fields { CareerField }
import ../../src/circle { Contact }
import ./circle_screen { ContactButtons }
import ./layout { Shell }
import ./person_views { PersonLine }

view DirectoryScreen(
  edit search: Text = "",
  edit filter: Text = "",
  edit sort: Text = "",
  edit page: Int = 1,
  edit page_size: Int = 25,
) at "/directory" in Shell {
  // An awaited query's arguments can use only the screen's parameters, so it can't take `@query`.
  live found = await Server.circle.directory(query_of(@search, @filter, @sort, @page, @page_size))
  live query = query_of(@search, @filter, @sort, @page, @page_size)
  live table = data_table.table(
    @found.rows,
    contact => contact.card.id,
    columns(),
    @query,
    default_sort: "name",
    server_total: @found.total,
    is_loading: @found.query != @query,
    on.query: (@search, @filter, @sort, @page, @page_size) = value.parts(),
  )

  <title>"Directory"</title>
  <hgroup>
    <h1>"Directory"</h1>
    <p>"Search by name, class, work or city. Add only people whom you really know."</p>
  </hgroup>
  <DataTable table={@table} label="Alumni" empty="Nobody else has been admitted yet.">
    view cell(contact, field) {
      match field {
        "name" => <PersonLine card={contact.card} has_class={false}/>
        "class" => "{contact.card.class_year}"
        "fields" => <FieldTags fields={contact.card.fields}/>
        else => <RelationCell contact={contact}/>
      }
    }
  </DataTable>
}

fn query_of(search: Str, filter: Str, sort: Str, page: Int, page_size: Int) -> Query {
  Query { search, filter, sort, page, page_size }
}

fn columns() -> List<data_table.Column> {
  options = CareerField.all.map(field => FilterOption { value: field.name, label: field.label })
  [
    data_table.column("name", "Name", cell_class: "wrap"),
    data_table.column("class", "Class"),
    data_table.column("fields", "Fields", sortable: false, options: options, cell_class: "wrap"),
    data_table.column("relation", "Your circle", sortable: false),
  ]
}

view FieldTags(fields: [CareerField]) {
  <div class="tags">
    for field in fields key field { <span class="badge">{field.label}</span> }
  </div>
}

view RelationCell(contact: Contact) {
  match contact.relation {
    :acquainted => <span class="status success">"Confirmed"</span>
    :awaiting_them => <span class="status">"Not confirmed yet"</span>
    :awaiting_you | :away | :stranger => <ContactButtons contact={contact}/>
  }
}

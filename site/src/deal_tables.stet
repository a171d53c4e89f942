// Tables of a member's deals.
import icons { Icon }
import extra/data_table { Column, column }
import widgets/relative_time { RelativeTime }
import ../../share/status { Status }
import ../../src/deal_lists { DealRow }
import ./format { dollars }

pub view DealsTable(rows: List<DealRow>) {
  live columns = [
    column("title", "Item", width: 400),
    column("other_name", "With"),
    column("status", "Status"),
    column("price", "Price", numeric: true),
    column("changed_at", "Latest"),
  ]

  <Rows rows={rows} columns={@columns} label="Your deals"/>
}

// Sets the offers on one listing side by side, since the highest price isn't always the best.
pub view OffersTable(rows: List<DealRow>) {
  live columns = [
    column("other_name", "Buyer"),
    column("status", "Status"),
    column("price", "Price", numeric: true),
    column("most_off", "All deductions", numeric: true),
    column("walk_away_at", "Walk-away point", numeric: true),
  ]

  <Rows rows={rows} columns={@columns} label="Offers"/>
}

// Each row's first cell links to its deal.
view Rows(rows: List<DealRow>, columns: [Column], label: Str) {
  live table = data_table.table(rows, row => row.id, columns, is_paged: false)

  <data_table.Table table={@table} label={label}>
    view cell(row, field) {
      if field == columns[0].field {
        <a class="row-link" href="/deals/{row.id}">{@table.cell_text(row, field)}</a>
        if row.has_message {
          <small class="has-message"><Icon name={icons.message_circle}/>"Message"</small>
        }
      } else {
        <Cell row={row} field={field}/>
      }
    }
  </data_table.Table>
}

view Cell(row: DealRow, field: Str) {
  match field {
    "other_name" => if row.my_side is :buyer {
      "{row.other_name} (seller)"
    } else {
      "{row.other_name} (buyer)"
    }
    "status" => <StatusBadge status={row.status}/>
    "price" => if row.price is some(price) { {dollars(price)} } else { "No sale" }
    "most_off" => "{dollars(row.most_off)}"
    "walk_away_at" => if row.walk_away_at is some(point) { {dollars(point)} } else { "None" }
    else => <RelativeTime at={row.changed_at} is_past={true}/>
  }
}

view StatusBadge(status: Status) {
  <span
    class="badge"
    class.warning={status.is_my_move}
    class.success={status is :to_meet | :bought | :sold}
  >
    {status.label}
  </span>
}

// The only ways in which knowledge passes between parties: meetings, and notes left at depots.
part of expedition

fn Expedition.next_stamp(edit self) -> Int {
  @stamps_used += 1
  @stamps_used
}

// Brings these parties up to date with themselves, their company and the depots at their camps.
fn Expedition.exchange_news(edit self, names: [Name]) {
  for name in names { @take_stock(name) }

  // What one party finds or reads in the first round reaches its company in the second.
  for _ in 0..2 {
    for listener in names {
      for teller in names { @meet(listener, teller) }
    }

    for name in names { @visit_depots(name) }
  }
}

// Follows whatever the leader has done in camp.
fn Expedition.update_camp(edit self) { @exchange_news(@parties_in_camp()) }

fn Expedition.parties_in_camp(self) -> List<Name> {
  @parties_out().filter(name => @party(name).mile == @leader().mile)
}

fn Expedition.take_stock(edit self, name: Name) {
  stamp = @next_stamp()
  party = @party(name)
  report = Report {
    day: @day,
    stamp,
    status: party.status,
    mile: party.mile,
    crew: party.crew,
    load: @load_of(name),
    orders: party.orders,
    days_searched: party.days_searched,
  }

  @party(name).knowledge.record_party(name, report)
}

fn Expedition.meet(edit self, listener: Name, teller: Name) {
  if listener == teller or @party(listener).mile != @party(teller).mile { return }
  told = copy @party(teller).knowledge
  for withdrawal in @party(listener).knowledge.unknown_withdrawals(told) {
    @write(listener, "Heard that {withdrawal.describe()}.")
  }

  @party(listener).knowledge.learn(told)
}

fn Expedition.read_note(edit self, name: Name, id: DepotId) {
  note = copy @depots[id].note
  for (author, report) in @party(name).knowledge.newer_reports(note) {
    if report.status != :joined { @write(name, "From the notes: {report.describe(author)}.") }
  }

  for withdrawal in @party(name).knowledge.unknown_withdrawals(note) {
    @write(name, "From the notes: {withdrawal.describe()}.")
  }

  @party(name).knowledge.learn(note)
}

// The only ways in which knowledge passes between parties: meetings, and notes left at depots.
part of expedition

fn Expedition.next_stamp(edit self) -> Int {
  @stamps_used += 1
  @stamps_used
}

spec fn Expedition.mile_of(self, name: Name) -> Mile? { @parties.get(name)?.mile }

spec fn Expedition.has_heard(self, name: Name, stamp: Stamp) -> Bool {
  @parties.get(name) is some(party) and party.knowledge.withdrawals.has(stamp)
}

spec fn Expedition.is_at(self, name: Name, id: Int) -> Bool {
  0 <= id < @depots.size and @mile_of(name) == @depots[id].mile
}

spec fn Expedition.has_no_depot(self, name: Name) -> Bool {
  every id in 0..@depots.size { @mile_of(name) != @depots[id].mile }
}

spec fn Expedition.is_cut_off(self, name: Name) -> Bool {
  @has_no_depot(name) and every other: Name { other == name or @mile_of(other) != @mile_of(name) }
}

spec fn nothing_moved(was: Expedition, now: Expedition) -> Bool {
  now.depots.size == was.depots.size
    and (every id in 0..now.depots.size { now.depots[id].mile == was.depots[id].mile })
    and (every name: Name { now.mile_of(name) == was.mile_of(name) })
}

spec fn has_same_statuses(was: Expedition, now: Expedition) -> Bool {
  every name: Name {
    now.parties.get(name)?.status == was.parties.get(name)?.status
  }
}

// No party has searched any longer, or lost a depot that it had found.
spec fn searches_stand(was: Expedition, now: Expedition) -> Bool {
  (every name: Name { now.days_searched(name) == was.days_searched(name) })
    and (every name: Name {
      every id: DepotId {
        if was.has_found(name, id) { now.has_found(name, id) }
      }
    })
}

// What an exchange of news leaves alone. The proofs about searching and about the ending rely on
// it.
spec fn camps_stand(was: Expedition, now: Expedition) -> Bool {
  nothing_moved(was, now) and has_same_statuses(was, now) and searches_stand(was, now)
}

// `news_stays_in_camp` is the main rule, but it takes all the parties and notes at a mile as one,
// and is silent on what happened at that mile. The next three go party by party, for withdrawals
// only. This one says that the party has neither heard of one nor forgotten one.
spec fn heard_nothing(was: Expedition, now: Expedition, name: Name) -> Bool {
  every stamp: Stamp { now.has_heard(name, stamp) == was.has_heard(name, stamp) }
}

// Not even the listener's company has heard, so each party needs its own meeting or reading.
spec fn only_one_heard(was: Expedition, now: Expedition, listener: Name) -> Bool {
  camps_stand(was, now) and every name: Name { name == listener or heard_nothing(was, now, name) }
}

// A party with no company and no depot at its mile hears of no withdrawal, even one made there.
spec fn cut_off_heard_nothing(was: Expedition, now: Expedition) -> Bool {
  camps_stand(was, now) and every name: Name {
    if was.is_cut_off(name) { heard_nothing(was, now, name) }
  }
}

// It didn't happen at this mile, and no party or note there has it.
spec fn Expedition.is_unknown_at(self, mile: Int, news: News) -> Bool {
  news.mile() != mile
    and (every name: Name {
      if @parties.get(name) is some(party) and party.mile == mile {
        not party.knowledge.holds(news)
      }
    })
    and (every depot in @depots {
      if depot.mile == mile { not depot.note.holds(news) }
    })
}

// No news of any kind reaches a mile where it was unknown, and no party changes its camp.
spec fn news_stays_in_camp(was: Expedition, now: Expedition) -> Bool {
  (every name: Name {
    if now.is_formed(name) == was.is_formed(name) { now.mile_of(name) == was.mile_of(name) }
  })
    and (every mile: Mile {
      every news: News {
        if was.is_unknown_at(mile, news) { now.is_unknown_at(mile, news) }
      }
    })
}

// News comes to a mile only with a party that has walked there from a camp where it was known.
spec fn news_goes_on_foot(was: Expedition, now: Expedition) -> Bool {
  every mile: Mile {
    every news: News {
      is_out_of_reach = was.is_unknown_at(mile, news) and every name: Name {
        if now.mile_of(name) == mile {
          was.mile_of(name) is some(camp) and was.is_unknown_at(camp, news)
        }
      }

      if is_out_of_reach { now.is_unknown_at(mile, news) }
    }
  }
}

// No party's knowledge and no note has changed at all, wherever the parties may have moved.
spec fn nobody_learned(was: Expedition, now: Expedition) -> Bool {
  identical(now.depots, was.depots) and every name: Name {
    if now.parties.get(name) is some(party) {
      was.parties.get(name) is some(earlier) and identical(party.knowledge, earlier.knowledge)
    }
  }
}

proof fn news_through_a_day(
  dawn: Expedition,
  morning: Expedition,
  evening: Expedition,
  night: Expedition,
) {
  require news_stays_in_camp(dawn, morning), has_same_parties(dawn, morning)
  require nobody_learned(morning, evening)
  require news_stays_in_camp(evening, night), has_same_parties(evening, night)

  claim news_goes_on_foot(dawn, night)
}

// Brings these parties up to date with themselves, their company and the depots at their camps.
fn Expedition.exchange_news(edit self, names: [Name]) {
  claim cut_off_heard_nothing(old self, self)
  claim every name in names { @has_missed_nothing(name) }

  for name in names { @take_stock(name) }

  // What one party finds or reads in the first round reaches its company in the second.
  for round in 0..2 {
    invariant round == 0 or every name in names { @has_missed_nothing(name) }

    for listener in names {
      for teller in names { @meet(listener, teller) }
    }

    for name in names {
      invariant cut_off_heard_nothing(old self, self) and news_stays_in_camp(old self, self)
      invariant has_same_parties(old self, self)

      @visit_depots(name)
    }
  }
}

// Follows whatever this party has done in camp, which all who are there have seen.
fn Expedition.update_camp(edit self, name: Name) {
  claim camps_stand(old self, self)

  @exchange_news(@parties_in_camp(name))
}

fn Expedition.parties_in_camp(self, name: Name) -> List<Name> {
  @parties_out().filter(other => @party(other).mile == @party(name).mile)
}

fn Expedition.take_stock(edit self, name: Name) {
  claim only_one_heard(old self, self, name) and heard_nothing(old self, self, name)

  stamp = @next_stamp()
  party = @party(name)
  report = Report {
    day: @day,
    stamp,
    status: party.status,
    mile: party.mile,
    crew: party.crew,
    load: @load_of(name),
    orders: party.orders,
    days_searched: party.days_searched,
  }

  @party(name).knowledge.record_party(name, report)
}

fn Expedition.meet(edit self, listener: Name, teller: Name) {
  claim only_one_heard(old self, self, listener)
  claim if listener == teller or (old self).mile_of(listener) != (old self).mile_of(teller) {
    heard_nothing(old self, self, listener)
  }

  if listener == teller or @party(listener).mile != @party(teller).mile { return }
  told = copy @party(teller).knowledge
  for withdrawal in @party(listener).knowledge.unknown_withdrawals(told) {
    invariant only_one_heard(old self, self, listener)

    @write(listener, "Heard that {withdrawal.describe()}.")
  }

  @party(listener).knowledge.learn(told)
}

fn Expedition.read_note(edit self, name: Name, id: DepotId) {
  proved require @is_at(name, id)
  claim only_one_heard(old self, self, name)

  note = copy @depots[id].note
  for (author, report) in @party(name).knowledge.newer_reports(note) {
    if report.status != :joined { @write(name, "From the notes: {report.describe(author)}.") }
  }

  for withdrawal in @party(name).knowledge.unknown_withdrawals(note) {
    invariant only_one_heard(old self, self, name)

    @write(name, "From the notes: {withdrawal.describe()}.")
  }

  @party(name).knowledge.learn(note)
}

// Members who may be left on stage when their group goes off.
part of directions

// `doubted` has the groups whose exit is unclear. `passing` are those who enter during an exit.
data Stragglers { doubted: List<List<Role>> = [], passing: List<Role> = [] }

// Those whom a clause names as leaving or entering.
fn movers(names: Names, clause: Clause, speaker: Role?) -> List<Party> {
  match clause.movement {
    some(:goes) => leavers(names, clause, subject_of(names, clause), speaker)
    some(:comes) => {
      subject = subject_of(names, clause).parties
      if not subject.is_empty() and not clause.has_company() { return subject }
      subject + people.read_following(names, clause.after).parties
    }
    some(:may_come) => {
      is_back = clause.is_return() and not has_object_or_goal(clause)
      if is_back or reads_like_entrance(names, clause) { plain_subject(names, clause) } else { [] }
    }
    some(:stays) | none => []
  }
}

// A group is doubted if a sentence mentions one of its members other than as leaving or entering.
fn stragglers_in(names: Names, sentence: [Clause], speaker: Role?) -> Stragglers {
  exit = sentence.first_where(clause => clause.movement == :goes) else return Stragglers {}
  used = people.name_uses(names, exit.sentence, :loose)
  groups = used.filter(name => name.is_group(names, exit.sentence)).map(name => name.roles)
  if groups.is_empty() { return Stragglers {} }

  var unexplained = used.map(name => name.roles)
  var entered = List<Role>(), passing = List<Role>()
  for clause in sentence {
    parties = movers(names, clause, speaker)
    for party in parties {
      if party is :known(roles) | :some_of(roles) and unexplained.find(roles) is some(at) {
        _ = unexplained.remove(at)
      }
    }

    if clause.movement != :goes {
      entered.extend(individuals(parties))
    } else if clause.is_simultaneous() {
      passing = entered
    }
  }

  mentioned = unexplained.flat_map(roles => roles + names.namesakes_of(roles))
  Stragglers { doubted: groups.filter(group => group.any(role => mentioned.has(role))), passing }
}

// Those who certainly go off, when these parties are said to.
fn Stragglers.leaving(self, parties: [Party]) -> List<Role> {
  sure = parties.filter(party => not (party is :known(roles) and @doubted.has(roles)))
  known_roles(sure).filter(role => not @passing.has(role) or individuals(sure).has(role))
}

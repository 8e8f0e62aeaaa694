part of event_file

spec fn Reader.first_runner(self) -> Int { @entries.size - @runner_rows.size }

spec fn Reader.rows_in(self, section: Section) -> [Row] {
  match section {
    :event => @setting_rows
    :courses => @course_rows
    :classes => @class_rows
    :runners => @runner_rows
    :families => @family_rows
    :private => @private_rows
  }
}

spec fn Reader.has_added(self, earlier: Reader, section: Section, rows: [Row]) -> Bool {
  every other: Section {
    @rows_in(other)
      == if other == section { earlier.rows_in(other) + rows } else { earlier.rows_in(other) }
  }
}

// Each name leads to exactly the runners who are called that. `first` is the first row's entry.
spec fn lists_runners(runner_ids: RunnerIds, rows: [Row], first: Int) -> Bool {
  (every key, ids in runner_ids {
    every id in ids {
      first <= id < first + rows.size and meaning.is_called(rows[id - first], key)
    }
  })
    and every at, row in rows {
      is_listed(runner_ids, key_of(row.cell(0)), first + at)
        and is_listed(runner_ids, meaning.key_with_club(row), first + at)
    }
}

spec fn is_listed(runner_ids: RunnerIds, key: Text?, runner: Int) -> Bool {
  key is some(text) and runner_ids.get(text) is some(ids) and any id in ids { id == runner }
}

spec fn adds_runner(earlier: RunnerIds, later: RunnerIds, row: Row, runner: Int) -> Bool {
  is_listed(later, key_of(row.cell(0)), runner)
    and is_listed(later, meaning.key_with_club(row), runner)
    and (every key, ids in earlier {
      every id in ids { is_listed(later, key, id) }
    })
    and every key, ids in later {
      every id in ids {
        (id == runner and meaning.is_called(row, key)) or is_listed(earlier, key, id)
      }
    }
}

proof fn one_more_runner(earlier: RunnerIds, later: RunnerIds, rows: [Row], row: Row, first: Int) {
  require lists_runners(earlier, rows, first), adds_runner(earlier, later, row, first + rows.size)
  claim lists_runners(later, rows + [row], first)
}

proof fn vacancies_add_up(earlier: [Entry], entries: [Entry], class: Int, other: Int) {
  require earlier.is_prefix_of(entries), every entry in earlier { entry.class != class }
  require every id in earlier.size..entries.size {
    entries[id].class == class and entries[id].runner is none
  }

  claim meaning.vacancies(entries, other)
    == if other == class { entries.size - earlier.size } else { meaning.vacancies(earlier, other) }

  if entries.size > earlier.size {
    vacancies_add_up(earlier, entries[..entries.size - 1], class, other)
  }
}

// Who has claimed which jobs.
part of state

// Whether two different people have claimed this job.
pub spec fn State.has_two_people(self, job_id: Text) -> Bool {
  any first: Text, second: Text {
    first != second
      and @claims.row((job_id, first)) is not none
      and @claims.row((job_id, second)) is not none
  }
}

// The names of those who have claimed this job, in order.
pub fn State.claimants(self, job_id: Text) -> List<Text> {
  claim result.size == @claims.count_in(:under(job_id))
  claim (result.size >= 2) == @has_two_people(job_id)

  rows = @claims.all().under(job_id).to_list()
  prove if rows.size >= 2 {
    rows[0].0.0 == job_id and rows[1].0.0 == job_id and rows[0].0.1 != rows[1].0.1
  }

  prove if rows.size >= 2 {
    @claims.row((job_id, rows[0].0.1)) is not none
      and @claims.row((job_id, rows[1].0.1)) is not none
  }

  rows.map(((_, row)) => copy row.name).sorted()
}

pub fn State.claims_of(self, member_id: Str) -> List<ClaimKey> {
  @claims.all_with_key(it => it.volunteer, member_id).keys()
}

// The kinds of furniture in these people's claims.
pub fn State.kinds_claimed_by(self, member_ids: [Text]) -> Set<Text> {
  rows = member_ids.flat_map(id => @claims.all_with_key(it => it.volunteer, id).values())
  Set.of(rows.map(row => copy row.kind))
}

// The ids of the jobs that anyone has claimed, by their kind.
fn State.claimed_jobs(self) -> Map<Text, Set<Text>> {
  var by_kind = Map<Text, Set<Text>>()
  for ((id, _), row) in @claims.all().to_list() { by_kind.get_or_insert(row.kind, Set()).add(id) }

  by_kind
}

pub fn State.remove_claims_of(edit self, member_id: Str) {
  for key in @claims_of(member_id) { @claims.remove(key) }
}

// What has happened between two moments, that the foreman would want to hear of.
import ./shop { Shop }
import ./traps

pub type Kind = shipped | pores_found | leaked | finished_but_trapped | stage_done
pub data News { id: Int, kind: Kind }

pub fn between(before: Shop, after: Shop) -> List<News> {
  after.priority.filter_map(id => about(id, before, after).map(kind => News { id, kind }))
}

fn about(id: Int, before: Shop, after: Shop) -> Kind? {
  (was, now) = (before.jobs[id], after.jobs[id])
  if now.is_shipped() and not was.is_shipped() { return :shipped }
  if now.weld == :porous and was.weld != :porous { return :pores_found }
  if is_stranded(after, id) and not is_stranded(before, id) { return :finished_but_trapped }
  match (try now.card.get(was.card.size)).mark {
    :leaked => :leaked
    :done(_) => :stage_done
    :weld_failed | :test_waived => none
  }
}

fn is_stranded(shop: Shop, id: Int) -> Bool {
  shop.jobs[id].stage == :finished and traps.is_trapped(shop.floor(), id)
}

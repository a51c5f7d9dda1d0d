// How far a shop has got, as it's shown beside its name.
import ../../share/stage { Stage }

pub view StageBadge(stage: Stage) {
  <span class="badge" class.success={stage is :playing} class.warning={stage is :last_call}>
    {stage.label}
  </span>
}

pub view PageBadge(page: Int, page_count: Int) {
  if page_count > 1 { <span class="badge">"Page {page} of {page_count}"</span> }
}

// Small pieces that several screens draw.
import extra/data_table { FilterOption }
import ../../share/designs { Kind }

pub view KindBadge(kind: Kind) { <span class="kind {kind.name}">{kind.label}</span> }

pub fn kind_options() -> List<FilterOption> {
  Kind.all.map(kind => FilterOption { value: kind.name, label: kind.label })
}

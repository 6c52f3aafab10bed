// What a peer may reach.
import ./ranges { Range }

pub data Policy { allowed: List<Range>, excluded: List<Range> }

// The case that's open.
import ../heat/heat { Heat }
import ../rules/invent { invent_case }

pub live case = invent_case(1)
pub live heat = Heat.of(@case)

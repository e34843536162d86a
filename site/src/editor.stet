// The plan that's being worked on.
import ./rules/survey { Survey }
import ./samples { Sample }

pub live plan = Sample.namba.plan()
pub live survey = Survey(@plan)

// How replies show assignments and their leaves.
import json { Json }
import time { Date }
import ./assignment { Assignment, Share }
import ./leave { Leave }
import ./names { Code }

pub data AssignmentReply is Json {
  id: Text,
  employee: Code,
  year: Code,
  school: Code,
  role: Code,
  fund: Code?,
  fte: Share,
  first_day: Date,
  last_day: Date,
  leaves: List<LeaveReply>,
  covers: Text?,
}

pub data LeaveReply is Json { id: Text, fte: Share, first_day: Date, last_day: Date }

pub data AssignmentsReply is Json { assignments: List<AssignmentReply> }

pub fn reply_for(employee: Code, held: Assignment) -> AssignmentReply {
  AssignmentReply {
    id: held.id,
    employee,
    year: held.year,
    school: held.school,
    role: held.role,
    fund: held.fund,
    fte: held.fte,
    first_day: held.period.first_day(),
    last_day: held.period.last_day(),
    leaves: held.leaves.map(away => reply_for_leave(away)),
    covers: held.covers,
  }
}

pub fn reply_for_leave(away: Leave) -> LeaveReply {
  LeaveReply {
    id: away.id,
    fte: away.fte,
    first_day: away.period.first_day(),
    last_day: away.period.last_day(),
  }
}

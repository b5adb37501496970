import time { Date }
import ../jobs { Job }
import ../workshop { Workshop }

// What a roster is asked for: the jobs that are `wanted` in a workshop on a day, and how many can
// supervise them.
pub data Request { workshop: read Workshop, wanted: [Job], day: Date, supervisors: Int }

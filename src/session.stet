// A session is one working day. It stays on record after it's closed, until another is opened.
import time
import ./goals { Goal }

pub data Session { date: time.Date, is_open: Bool = true, goals: List<Goal> = [] }

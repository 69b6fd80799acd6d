import ./records { Records }

// One evening at a small lounge, which shows how records are written.
pub const friday_night = Records {
  rows: """
    Window: 1-6 | 7-9
    Back: 10-15 | 16-18
    """,
  sessions: """
    seat, start, end
    7, 2026-09-04 15:00, 2026-09-04 19:30
    3, 2026-09-04 17:10, 19:00
    16, 2026-09-04 17:45, 22:15
    1, 2026-09-04 18:00, 21:40
    8, 2026-09-04 18:20, 23:00
    11, 2026-09-04 19:05, 21:00
    5, 2026-09-04 20:40, 22:00
    18, 2026-09-04 21:30, 24:00
    """,
  repairs: """
    seat, start, end
    13, 2026-09-02, 2026-09-05
    """,
}

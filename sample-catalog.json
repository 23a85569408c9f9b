{
  "weeks": "1-12",
  "campuses": ["north", "city"],
  "walks": [{"between": ["north", "city"], "minutes": 20}],
  "courses": [
    {"code": "CS101", "classes": [
      {"name": "lecture", "sections": [
        {"id": "L1", "meetings": [{"day": "mon", "start": "09:00", "end": "10:00", "campus": "north"}]},
        {"id": "L2", "meetings": [{"day": "tue", "start": "14:00", "end": "15:00", "campus": "north"}]}
      ]},
      {"name": "lab", "sections": [
        {"id": "A", "lectures": ["L1"], "meetings": [{"day": "wed", "start": "10:00", "end": "12:00", "campus": "north", "weeks": "2,4,6"}]},
        {"id": "B", "meetings": [{"day": "wed", "start": "10:00", "end": "12:00", "campus": "north", "weeks": "2,4,6"}]},
        {"id": "C", "lectures": ["L2"], "meetings": [{"day": "fri", "start": "13:00", "end": "15:00", "campus": "north"}]}
      ]}
    ]},
    {"code": "ART110", "classes": [
      {"name": "studio", "sections": [
        {"id": "S1", "meetings": [{"day": "mon", "start": "10:10", "end": "12:00", "campus": "city"}]}
      ]}
    ]},
    {"code": "MATH120", "classes": [
      {"name": "lecture", "sections": [
        {"id": "L1", "meetings": [{"day": "thu", "start": "09:00", "end": "11:00", "campus": "city"}]}
      ]}
    ]}
  ]
}

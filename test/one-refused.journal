c9c82c1f {"closed":{"number":1,"first_record":1,"last_record":1,"bytes":2,"crc32":3723141383,"closed_at":"2027-01-06T06:41:00.125Z","closed_by":"age"}}
94dac99b {"closed":{"number":2,"first_record":2,"last_record":3,"bytes":6,"crc32":943641018,"closed_at":"2027-01-06T06:42:00.125Z","closed_by":"age"}}
2052801c {"closed":{"number":3,"first_record":4,"last_record":4,"bytes":2,"crc32":4024222597,"closed_at":"2027-01-06T06:43:00.125Z","closed_by":"age"}}

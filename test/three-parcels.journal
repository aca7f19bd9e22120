edd37a27 {"closed":{"number":1,"first_record":1,"last_record":2,"bytes":4,"crc32":255,"closed_at":"2027-01-06T09:59:00.000Z","closed_by":"size"}}
b516d473 {"delivered":1}
946c69cb {"closed":{"number":2,"first_record":3,"last_record":3,"bytes":2,"crc32":255,"closed_at":"2027-01-06T10:00:00.000Z","closed_by":"hour"}}
f6621c3d {"closed":{"number":3,"first_record":4,"last_record":9,"bytes":12,"crc32":255,"closed_at":"2027-01-06T10:01:00.000Z","closed_by":"age"}}
8720b6f1 {"delivered":3}

{"type":"clock","now":"2026-11-03T20:00:00-05:00"}
{"type":"count","race":"North","district":"Port","votes":{"Ames":8000,"Boyd":2000},"uncounted":0}
{"type":"sign_off","race":"North","analyst":"Ann","candidate":"Ames"}
{"type":"sign_off","race":"North","analyst":"Ed","candidate":"Ames"}
{"type":"count","race":"South","district":"Valley","votes":{"Cruz":2500,"Diaz":3200,"Eng":300},"uncounted":6000}
{"type":"clock","now":"2026-11-03T21:00:00-05:00"}
{"type":"count","race":"North","district":"Port","votes":{"Ames":4800,"Boyd":5200}}
{"type":"correction_aired","race":"North"}
{"type":"control_correction_aired"}
{"type":"count","race":"North","district":"Hills","votes":{"Ames":1700,"Boyd":2300},"uncounted":0}
{"type":"end_review","race":"North","analyst":"Ed"}
{"type":"sign_off","race":"North","analyst":"Bo","candidate":"Boyd"}
{"type":"sign_off","race":"North","analyst":"Ed","candidate":"Boyd"}
{"type":"count","race":"South","district":"Valley","votes":{"Cruz":4900,"Diaz":6100,"Eng":600},"uncounted":400}
{"type":"sign_off","race":"South","analyst":"Ann","candidate":"Diaz"}
{"type":"sign_off","race":"South","analyst":"Ed","candidate":"Diaz"}

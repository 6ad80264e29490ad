{"type":"clock","now":"2026-11-03T21:00:00-05:00"}
{"type":"count","race":"North","district":"Port","votes":{"Ames":2000,"Boyd":8000},"uncounted":0}
{"type":"sign_off","race":"North","analyst":"Ann","candidate":"Boyd"}
{"type":"sign_off","race":"North","analyst":"Ed","candidate":"Boyd"}
{"type":"count","race":"South","district":"Valley","votes":{"Cruz":5500,"Diaz":5520,"Eng":980},"uncounted":0}
{"type":"count","race":"North","district":"Hills","votes":{"Ames":1700,"Boyd":2300},"uncounted":0}
{"type":"clock","now":"2026-11-10T12:00:00-05:00"}
{"type":"confirm","race":"North","analyst":"Bo","candidate":"Boyd"}
{"type":"confirm","race":"North","analyst":"Ed","candidate":"Boyd"}
{"type":"confirm","race":"South","analyst":"Ann","candidate":"Diaz"}
{"type":"withdraw_confirmation","race":"South","analyst":"Ann"}
{"type":"recount","race":"South"}
{"type":"count","race":"South","district":"Valley","votes":{"Cruz":5512,"Diaz":5508,"Eng":980},"uncounted":0}
{"type":"end_recount","race":"South"}
{"type":"confirm","race":"South","analyst":"Ann","candidate":"Cruz"}
{"type":"confirm","race":"South","analyst":"Ed","candidate":"Cruz"}

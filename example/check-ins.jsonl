{"terminal":"till-1","model":"P400","shop":"airport","version":"1.0","battery":90,"unsent_sales":0,"healthy":true}
{"terminal":"till-1","model":"P400","shop":"airport","version":"1.0","battery":90,"unsent_sales":0,"healthy":true,"downloaded":"2.0"}
{"terminal":"till-2","model":"P400","shop":"airport","version":"1.0","battery":75,"unsent_sales":4,"healthy":true,"downloaded":"2.0"}
{"terminal":"till-1","model":"P400","shop":"airport","version":"1.0","battery":90,"unsent_sales":0,"healthy":true,"downloaded":"2.0"}
{"terminal":"counter","model":"P400","shop":"bakery","version":"1.0","battery":12,"unsent_sales":0,"healthy":true}

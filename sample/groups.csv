id,group,status
B01,B01,review
B02,B02,alone
B03,B01,review
B04,B04,review
B05,B05,alone
B06,B04,review
B07,B07,review
B08,B08,alone
B09,B07,review
B10,B10,review
B11,B10,review
B12,B12,alone

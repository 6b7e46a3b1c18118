ticket,comment
1001,I was charged twice for the same order.
1002,My parcel is a week late and the tracking hasn't moved.
1003,"I can't log in, and the password reset email never comes."
1004,The zipper broke the first time I used it.
1005,Please refund the fee that was charged to my card.
1006,The courier left my parcel in the rain.
1007,My account is locked after one wrong password.
1008,The jacket is two sizes smaller than the size chart says.
1009,The invoice shows a higher price than the website did.
1010,"Tracking says delivered, but there's no parcel here."
1011,How do I change the email on my account?
1012,The stitching came apart after one wash.
1013,"Still waiting for my refund, three weeks on."
1014,Delivery was promised for Friday. It's Tuesday.
1015,The login code arrives after it has expired.
1016,The color is nothing like the photo.
1017,Why was my card charged before the order shipped?
1018,The parcel went to my old address.
1019,Please delete my account and my email address.
1020,"The fabric is thin, and it ripped at the seam."
1021,My discount code was accepted but I was charged full price.
1022,"The courier never rang, and took the parcel back to the depot."
1023,The password reset link says that it has expired.
1024,The handle broke off. Poor quality for the price.
1025,I need an invoice with my company's tax number.
1026,Can I change the delivery address? It hasn't shipped yet.
1027,The app logs me out of my account every day.
1028,"These boots are the wrong size, and the sole is peeling."
1029,The refund went to a card that I've closed.
1030,"Half of my order arrived, with no tracking for the rest."
1031,Someone else has logged in to my account.
1032,The color ran in the wash and the fabric shrank.
1033,"I paid for express delivery and it came late, so refund the fee."
1034,The box arrived crushed and the lamp inside is broken.
1035,I can't log in to download my invoice.
1036,"Thanks, all sorted now!"
1037,You charged my card for a subscription that I canceled.
1038,The tracking number doesn't work on the courier's site.
1039,I never got the email to verify my account.
1040,The zipper sticks and the stitching is loose.
1041,"My payment failed, but the money has left my card."
1042,Third late delivery this month.
1043,It won't accept my new password.
1044,"Lovely color, but the size runs very small."
1045,There's a fee on my invoice that nobody mentioned.
1046,My parcel has been at the depot for nine days.
1047,I have two accounts with the same email. Can you merge them?
1048,The strap broke within a week.
1049,I returned the coat and got only half the refund.
1050,The courier delivered my parcel to a neighbor.
1051,The login page just spins.
1052,"The fabric feels cheap, and a button was missing."

1: ERA COAT NEAT NOON SEAT SORT ERASE PAPER ERASER | SORT+NOON=ERASE NOON+COAT=PAPER ERASE+COAT=PAPER PAPER+COAT=ERASE PAPER+NOON=ERASE PAPER+SORT=ERASE
2: DATA LAND LEND READ TEST LINEN TASTE ESTATE RENTAL | LEND+TEST=TASTE LAND+DATA=LINEN READ+DATA=LINEN READ+LAND=LINEN READ+LEND=LINEN LINEN+LEND=TASTE LINEN+LEND=ESTATE
3: OAR DEAL DOOR DREAM IDEAL LEASE RINSE LENDER SEASON | LEASE+SEASON=LENDER DOOR+OAR=LEASE IDEAL+DEAL=LEASE IDEAL+DEAL=SEASON IDEAL+DREAM=LENDER LENDER+DREAM=SEASON LEASE+IDEAL=SEASON
4: TEN USE LEND NEST SEED LATER LATTE LEASE SETTLE | NEST+USE=LATER SEED+TEN=NEST NEST+LEND=LATER SEED+LEND=LATTE SEED+NEST=LATER
5: ART EEL CAKE LACE LARD LOAD ADDER BREAD ORDER | CAKE+ART=ORDER CAKE+ART=BREAD LACE+ART=BREAD LACE+ART=ORDER LARD+LACE=ADDER LOAD+LARD=ORDER BREAD+LOAD=ADDER
6: CAT CARE EASE SEAL ALERT CLERK FEAST CELLAR ERASER | CELLAR+ALERT=ERASER CELLAR+CLERK=ERASER CELLAR+FEAST=ERASER
7: EEL OAR ODD COAL LEAD RARE ROLL READY LARDER | LEAD+EEL=RARE OAR+EEL=RARE
8: DAY RED SET DATA DATE SEAT BERRY PAPER PRESS | SET+DATA=BERRY DATE+DATA=BERRY BERRY+DATA=PAPER PRESS+PAPER=BERRY
9: ANT TOE AREA EARN NEAT RAIN TONE ENTER TRAIN | TONE+NEAT=TRAIN EARN+ANT=AREA EARN+AREA=NEAT NEAT+AREA=EARN NEAT+AREA=TRAIN RAIN+EARN=AREA TONE+NEAT=EARN TRAIN+NEAT=ENTER
10: CAT FEE LATE RARE ROAD STAR COCOA SCORE START | STAR+COCOA=START START+RARE=COCOA STAR+ROAD=COCOA COCOA+STAR=SCORE
11: ACE DEN CEDAR CLEAR CREAM DEALER DINNER ECLAIR LEDGER | CREAM+CEDAR=LEDGER CLEAR+CEDAR=DINNER CLEAR+CEDAR=LEDGER CREAM+CEDAR=DINNER ECLAIR+CEDAR=DINNER ECLAIR+CEDAR=LEDGER DINNER+DEALER=ECLAIR LEDGER+DINNER=ECLAIR
12: ART NAP CART COAL COOK MALT MOON TART CARROT | TART+ART=MOON TART+ART=COOK
13: ALE DEAL EASE IDLE NINE SIDE ASIDE LINEN SALAD | SIDE+ASIDE=SALAD EASE+ALE=DEAL IDLE+ALE=DEAL SALAD+DEAL=ASIDE IDLE+EASE=SALAD NINE+EASE=LINEN LINEN+EASE=ASIDE LINEN+IDLE=ASIDE SIDE+NINE=LINEN LINEN+ASIDE=SALAD
14: ALE RED DARE DEED LEAN READ DINER LADLE LEARN | READ+LADLE=LEARN LEAN+ALE=DINER READ+ALE=DINER DINER+RED=LADLE LEAN+DARE=DINER DINER+DEED=LADLE LEARN+DEED=LADLE DINER+READ=LADLE LEARN+READ=DINER LEARN+LADLE=DINER
15: ASH BED DEN SEA TEN DATA HEAD NEED EATEN | DEN+TEN=DATA TEN+DEN=NEED HEAD+TEN=DATA HEAD+DATA=EATEN NEED+HEAD=EATEN
16: HAT AREA DEAL DEAR HEAT LEAD CATER READY WATER | HEAT+READY=WATER DEAR+AREA=READY CATER+DEAR=READY WATER+DEAR=READY READY+HEAT=CATER
17: OAR HEAT HERO IRON ROAST STATE STONE TEASE TREAT | IRON+OAR=STATE HERO+OAR=STATE STONE+IRON=TREAT STATE+ROAST=TREAT
18: NOTE ROSE STAR ERROR FEAST LEARN LEASE OFFER TELLER | LEARN+LEASE=ERROR FEAST+ROSE=OFFER ERROR+STAR=LEASE OFFER+LEARN=ERROR
19: ODD OLD TEA DATE READ ALERT LATTE TREND LARDER | READ+OLD=LATTE TREND+OLD=LATTE DATE+TEA=READ LATTE+TEA=TREND LATTE+DATE=ALERT
20: OAR PET URN PEAR SEAT STAR ERASE PASTE SPOON | SPOON+URN=ERASE SEAT+PEAR=ERASE SPOON+PEAR=ERASE STAR+SEAT=ERASE STAR+SEAT=PASTE PASTE+ERASE=SPOON
21: ERA RED DEAL DINE LESS RARE READ LINEN SALAD | RARE+DEAL=SALAD DEAL+ERA=LINEN LESS+DEAL=LINEN SALAD+RARE=LINEN
22: NOD PEN LEND PEEL SALE SEND PLAIN SMILE ALMOND | PLAIN+PEN=SMILE LEND+NOD=SMILE LEND+PEN=SMILE PEEL+PEN=SMILE SEND+LEND=SMILE SMILE+PEEL=PLAIN
23: ART SEA EASE RATE ENTER STORE SWEET ESTATE SEASON | SWEET+ESTATE=SEASON SEASON+ENTER=ESTATE ESTATE+STORE=SEASON
24: TOE AREA DATE DEED NOTE ADDER DREAM START SEASON | ADDER+DEED=START ADDER+AREA=START DEED+DATE=AREA NOTE+DEED=ADDER NOTE+DEED=DREAM DREAM+DEED=START ADDER+NOTE=START DREAM+ADDER=START START+ADDER=SEASON
25: ACE CAN CAT NUT NOON OVEN COUNT EATEN ASSESS | COUNT+NUT=EATEN EATEN+ACE=COUNT EATEN+CAN=COUNT EATEN+NOON=COUNT
26: ERA DEAR NEST SEED EATEN OFFER START TRADE SEASON | SEED+DEAR=TRADE OFFER+DEAR=TRADE EATEN+SEED=TRADE TRADE+OFFER=SEASON
27: BED END DEBT DEED LOSS MESS MOON SELL TITLE | MESS+DEED=TITLE DEED+BED=MOON DEED+BED=TITLE DEED+END=MOON MOON+DEED=TITLE
28: EAR PIN DEAR DINE PLATE PRINT TITLE TREND LARDER | TREND+TITLE=LARDER TITLE+DINE=LARDER TITLE+PLATE=LARDER TREND+PRINT=LARDER
29: BELL NOON ROLL BERRY CHEER ERASE ASSESS CELLAR CEREAL | BERRY+ASSESS=CEREAL BERRY+ROLL=ASSESS ASSESS+CHEER=CEREAL
30: SET DEAR LEAD ADDER LADLE TITLE CREDIT ESTATE LADDER | ADDER+TITLE=ESTATE TITLE+LEAD=CREDIT ESTATE+LEAD=CREDIT LADLE+ADDER=ESTATE ESTATE+ADDER=CREDIT CREDIT+LADLE=ESTATE CREDIT+LADLE=LADDER LADDER+LADLE=ESTATE CREDIT+TITLE=LADDER ESTATE+CREDIT=LADDER
31: EEL SIP LESS READ RICE APPLE CLEAR PIECE SCALE | CLEAR+READ=SCALE READ+EEL=APPLE READ+EEL=SCALE CLEAR+EEL=APPLE SCALE+SIP=CLEAR READ+LESS=APPLE CLEAR+LESS=APPLE SCALE+APPLE=CLEAR
32: EAR EEL REAL LEARN SLATE START TREND ASSESS DEALER | SLATE+LEARN=DEALER REAL+EEL=START START+LEARN=DEALER TREND+LEARN=DEALER START+SLATE=DEALER TREND+START=DEALER
33: TRY DEED OATS READ DIARY ERASE ONION SENSE ERASER | DEED+OATS=ONION READ+DEED=DIARY READ+DEED=ONION READ+DEED=SENSE ONION+DEED=DIARY
34: TEA LEAD LOSS SEED TART PRESS STORE TOTAL TRADE | PRESS+LOSS=TOTAL TOTAL+TEA=PRESS SEED+LOSS=TOTAL
35: EEL PIE CASH PEAR PEEL RICE SHARE START STATE | RICE+EEL=START PEAR+EEL=SHARE PEAR+EEL=START PEEL+EEL=SHARE
36: INN LAND ROSE COCOA MINCE ASSESS INCOME LEDGER SALARY | COCOA+ASSESS=SALARY MINCE+COCOA=ASSESS LEDGER+MINCE=INCOME SALARY+ASSESS=LEDGER
37: LANE LAST SEAT TEST SENSE STERN TREAT ESTATE LADDER | SENSE+STERN=LADDER TREAT+LANE=STERN STERN+SEAT=LADDER TREAT+SEAT=SENSE TREAT+SEAT=STERN STERN+TEST=TREAT STERN+SENSE=TREAT TREAT+SENSE=LADDER ESTATE+STERN=LADDER
38: HALL LAST LATE HEART LATER LEAST SLATE STORE TOTAL | LATE+HEART=LATER HEART+HALL=LATER LATER+HALL=HEART LEAST+HALL=SLATE SLATE+HALL=LATER HEART+LAST=LATER LEAST+LAST=STORE SLATE+LAST=TOTAL LATER+LATE=HEART LEAST+LATE=TOTAL SLATE+LATE=HEART SLATE+LATE=LATER LEAST+LATER=STORE TOTAL+LATER=HEART STORE+SLATE=LATER TOTAL+SLATE=LATER TOTAL+STORE=LEAST
39: NET DEAR LEAD NEED RAIN AISLE EATEN LARDER STREET | NEED+DEAR=EATEN NEED+LEAD=AISLE NEED+LEAD=EATEN
40: LET PEEL CREAM MERIT PIECE SALAD START STATE ERASER | MERIT+START=ERASER START+PIECE=ERASER START+SALAD=ERASER
41: ALE ART AISLE PIECE RAISIN RENTAL RETAIL SETTLE TELLER | RETAIL+SETTLE=TELLER TELLER+AISLE=RETAIL TELLER+PIECE=SETTLE RENTAL+RAISIN=TELLER RETAIL+RAISIN=TELLER TELLER+RAISIN=SETTLE
42: END TART ADDER CLEAR DINER IDEAL RENTAL RETAIL TRADER | CLEAR+RENTAL=TRADER DINER+ADDER=RETAIL TRADER+CLEAR=RETAIL RETAIL+IDEAL=TRADER
43: DEAR RARE ROAD STAR ASSET START STEAM STORE DEALER | ROAD+START=DEALER RARE+DEAR=ASSET STAR+DEAR=START ASSET+DEAR=START STORE+DEAR=ASSET ROAD+RARE=ASSET ASSET+RARE=STEAM ASSET+STAR=STEAM STORE+STAR=DEALER STEAM+ASSET=DEALER STEAM+START=ASSET STEAM+START=DEALER
44: ERA ROD TEA TART TRADE TRIAL EDITOR RETAIL TRADER | EDITOR+RETAIL=TRADER RETAIL+TART=EDITOR TRADER+TRADE=RETAIL TRADER+RETAIL=EDITOR
45: EEL NEED ADDER PAPER TITLE DETAIL PANTRY RETAIL TELLER | TELLER+PAPER=DETAIL ADDER+EEL=TITLE TITLE+PAPER=DETAIL PANTRY+PAPER=DETAIL TELLER+PAPER=PANTRY TELLER+PAPER=RETAIL PANTRY+TITLE=RETAIL RETAIL+DETAIL=TELLER TELLER+DETAIL=PANTRY TELLER+RETAIL=PANTRY
46: ART ICE TART ALERT CATER PECAN SPARE STATE TRIAL | PECAN+CATER=ALERT TART+ART=PECAN CATER+ICE=ALERT SPARE+TART=CATER STATE+ALERT=TRIAL SPARE+PECAN=CATER
47: LAP PEA TAP REST SALT SEAT SELL PASTE SETTLE | SEAT+SALT=PASTE SEAT+REST=PASTE SELL+SEAT=PASTE
48: AGE ACRE EARN HEAD RARE REAL CIDER IDEAL LATER | ACRE+HEAD=CIDER HEAD+AGE=CIDER CIDER+ACRE=IDEAL IDEAL+ACRE=CIDER REAL+EARN=LATER
49: ERA NEST SEAL EATEN SHARE STALE THREE SELLER SETTLE | STALE+NEST=EATEN EATEN+NEST=SHARE EATEN+NEST=STALE SHARE+NEST=EATEN EATEN+SEAL=STALE
50: END IDLE NEED RENT CIDER PIECE LITTLE PENCIL RECIPE | PIECE+CIDER=LITTLE NEED+END=CIDER RENT+NEED=CIDER LITTLE+CIDER=PENCIL LITTLE+PIECE=PENCIL
51: MAT ODD LANE LARD MORE ROOM ENTER TRADE RENTAL | LANE+ROOM=ENTER ROOM+MAT=ENTER TRADE+MAT=ENTER MORE+ODD=ENTER TRADE+ROOM=ENTER
52: CAT AREA NICE TEAM CHAIR COCOA COUNT CREAM MINCE | MINCE+NICE=CHAIR CHAIR+AREA=MINCE MINCE+AREA=CREAM MINCE+NICE=COUNT
53: DEAR DIET SEAL AISLE STATE TREAT YEAST DETAIL TELLER | TELLER+AISLE=DETAIL SEAL+DIET=AISLE TREAT+SEAL=AISLE TREAT+SEAL=STATE TREAT+AISLE=DETAIL YEAST+AISLE=TELLER YEAST+STATE=TREAT
54: INN LID TEN LINE NEAT NINE LEASE SHEET TASTE | SHEET+LID=TASTE LINE+INN=SHEET SHEET+INN=TASTE SHEET+TEN=TASTE TASTE+NINE=SHEET TASTE+LEASE=SHEET
55: EAT SEA IDLE SEAL AISLE IDEAL SLATE STALE TASTE | TASTE+SEA=IDEAL IDLE+SEA=SEAL IDEAL+SEA=STALE SLATE+SEA=IDEAL TASTE+IDLE=IDEAL TASTE+SEAL=STALE TASTE+STALE=IDEAL
56: INN TEN DATA LOAN CREDIT EDITOR LITTLE RENTAL TELLER | EDITOR+TELLER=CREDIT LITTLE+DATA=CREDIT TELLER+CREDIT=LITTLE LITTLE+EDITOR=CREDIT RENTAL+LITTLE=TELLER TELLER+RENTAL=CREDIT
57: EEL MAP PAN PAY PEA PEEL CLERK PANEL PAPER | MAP+PAPER=CLERK PAPER+PAN=CLERK PAPER+PAY=CLERK PAPER+PEA=CLERK
58: HEAT LESS SALE STAR ALERT ENTER HASTE PASTE STATE | PASTE+STAR=ALERT LESS+HEAT=HASTE ALERT+LESS=HASTE ALERT+LESS=PASTE ALERT+LESS=STATE STATE+LESS=ENTER ALERT+STAR=HASTE ALERT+STAR=PASTE ALERT+STAR=STATE ENTER+STAR=HASTE ENTER+STAR=PASTE ENTER+STAR=STATE HASTE+STAR=ALERT STATE+ALERT=ENTER
59: LET MESS ADDER DREAM SMALL TABLE TEASE LADDER SETTLE | DREAM+TABLE=LADDER MESS+LET=TABLE TABLE+LET=DREAM DREAM+ADDER=TEASE DREAM+ADDER=SETTLE LADDER+ADDER=SETTLE TEASE+DREAM=LADDER LADDER+DREAM=SETTLE SETTLE+DREAM=LADDER TEASE+SMALL=LADDER
60: BED TIE BITE DEBT EDIT NINE TIDE LENDER LITTLE | TIDE+LITTLE=LENDER EDIT+BED=BITE LITTLE+TIE=LENDER TIDE+BITE=DEBT LENDER+DEBT=LITTLE
171: BED PET LEAN REAL APPLE LEARN PAPER TALLY LETTER | REAL+TALLY=APPLE REAL+BED=APPLE REAL+LEAN=APPLE REAL+LEAN=PAPER
810: COT ODD CENT LEND MORE NEED REST SEND MONEY | SEND+MORE=MONEY MORE+CENT=MONEY MORE+LEND=MONEY
1356: ERA DATA DOOR EARN NEAT RARE EATEN TRADE TREND | RARE+TRADE=EATEN EATEN+DATA=TREND EARN+DOOR=TREND EATEN+DOOR=TRADE EATEN+DOOR=TREND EATEN+EARN=TREND TREND+TRADE=EATEN
1376: AREA PLAN PLOT RENT APPLE PETAL SLATE TEASE TOAST | TEASE+PETAL=APPLE PETAL+PLAN=SLATE APPLE+PLOT=PETAL PETAL+RENT=APPLE PETAL+APPLE=TOAST
2500: DEN EAR END DATA EARN NEAR NEAT THREE TENDER | NEAR+END=EARN NEAR+EAR=THREE NEAT+EAR=EARN DATA+END=THREE NEAR+END=THREE NEAT+END=DATA NEAT+NEAR=THREE
4285: ALE PAN DEAR EASE MORE SEND MONEY ASSESS ERASER | SEND+MORE=MONEY DEAR+PAN=MONEY EASE+PAN=MONEY MORE+DEAR=MONEY
5000: SEA MELT CLEAR CREAM LATER METAL TREAT ESTATE SELLER | TREAT+CREAM=METAL TREAT+MELT=LATER CREAM+CLEAR=ESTATE TREAT+CLEAR=METAL SELLER+CLEAR=ESTATE TREAT+CREAM=LATER TREAT+CREAM=SELLER SELLER+CREAM=ESTATE TREAT+METAL=ESTATE
6245: RED SEA MORE SEND TEST ENTER MONEY SENSE STORE | SEND+MORE=MONEY ENTER+SEND=STORE
6890: COD CENT MORE RENT SEND TEST MONEY STORE TELLER | SEND+MORE=MONEY MORE+CENT=MONEY
7227: ALE NOD LESS MORE NOON NOTE SEND MONEY SMALL | SEND+MORE=MONEY LESS+ALE=MONEY NOON+NOD=SMALL MORE+LESS=MONEY SMALL+LESS=MONEY
7500: NAP ACRE AREA EARN IRON PEAR PRESS SCORE SPARE | AREA+EARN=PRESS AREA+NAP=EARN PEAR+AREA=EARN PRESS+AREA=SPARE SCORE+AREA=PRESS
8386: ODD MEND MORE NEED ROOM SEND ADDER ERROR MONEY | SEND+MORE=MONEY MORE+MEND=ERROR ROOM+MEND=ADDER
10000: ANT NET PIE SIP TOE LEASE SPOON TEASE PARCEL | SIP+SPOON=TEASE SPOON+SIP=LEASE SPOON+LEASE=PARCEL TEASE+LEASE=PARCEL
12500: LAP ONE PAN APRON CLEAR SCONE CEREAL PARCEL SEASON | SCONE+ONE=CLEAR CLEAR+ONE=APRON SCONE+ONE=APRON
15000: BIN BEAN DARE DEAR DINE EARN LEAN BREAD DINER | LEAN+DARE=DINER DARE+BEAN=DINER DINE+BEAN=DINER EARN+DARE=BREAD LEAN+DINE=DINER DINER+DINE=BREAD BREAD+EARN=DINER
17500: ADD MAT NET SET TEA EASE NEAR STEAM TRADE | NEAR+STEAM=TRADE TEA+ADD=EASE STEAM+MAT=TRADE TEA+NET=EASE STEAM+NET=TRADE TEA+SET=EASE
20000: ERA TEA NEAR APPLE CLEAR EATEN ENTER THREE TREAT | THREE+APPLE=CLEAR THREE+TEA=TREAT TREAT+TEA=APPLE CLEAR+NEAR=APPLE CLEAR+NEAR=EATEN EATEN+NEAR=THREE TREAT+CLEAR=EATEN TREAT+THREE=EATEN
22500: FEE PET SET LESS NINE RENT STAR SPOON STREET | RENT+FEE=SPOON
25000: LID TEN MEND MESS PLAN SEND SLIP ASIDE IDEAL | TEN+ASIDE=IDEAL MEND+LID=ASIDE MESS+MEND=ASIDE IDEAL+MESS=ASIDE IDEAL+PLAN=ASIDE
27500: AID EAR ERA AREA RICE ROSE SODA ASIDE DIARY | AREA+ERA=ROSE AREA+ERA=RICE RICE+AREA=DIARY
30000: CAT DATA EAST LEAD SALE SLICE YEAST LITTLE SETTLE | YEAST+SLICE=LITTLE YEAST+DATA=LITTLE
32500: LAP TAP TEN LOAN OPEN OVEN LATTE LEASE STAPLE | OVEN+LOAN=LATTE OPEN+LOAN=LATTE OPEN+LOAN=LEASE OVEN+LOAN=LEASE
35000: ACE EEL EGG SEA LOSS TALE TONE ASSET SLICE | ASSET+EGG=SLICE EGG+EEL=TALE TONE+EGG=ASSET TALE+LOSS=ASSET
37500: LATE TEST HASTE LATER LEASE SHEET STOOL SWEET WHEAT | SHEET+WHEAT=LEASE LATER+LATE=WHEAT LEASE+LATE=SHEET LEASE+LATE=SWEET LEASE+HASTE=SHEET LEASE+LATER=STOOL SHEET+LEASE=HASTE WHEAT+LEASE=STOOL WHEAT+SWEET=LEASE
40000: PEA PIE SEA SET AREA RENT SEAT START TRAIN | SEAT+PEA=TRAIN SEAT+SET=TRAIN SEAT+RENT=START
42500: ASK ERA AREA DATE DEED HASTE SHARE SWEET WHEAT | ERA+AREA=DATE DATE+ASK=SWEET DATE+ASK=WHEAT DATE+AREA=WHEAT SWEET+AREA=HASTE DEED+DATE=AREA SWEET+DEED=HASTE WHEAT+SHARE=HASTE
45000: NOSE HASTE LEASE STERN STOOL TASTE CELLAR LITTLE RAISIN | HASTE+TASTE=RAISIN LEASE+NOSE=RAISIN LEASE+HASTE=CELLAR STOOL+HASTE=CELLAR TASTE+HASTE=LEASE TASTE+HASTE=CELLAR STOOL+LEASE=RAISIN TASTE+LEASE=STERN TASTE+LEASE=CELLAR LITTLE+LEASE=RAISIN RAISIN+LEASE=CELLAR TASTE+STERN=CELLAR RAISIN+STERN=CELLAR TASTE+STOOL=CELLAR LITTLE+TASTE=CELLAR
47500: FEE HEAD HEAT HERO SEAT TART OFFER START TASTE | HERO+HEAT=OFFER HERO+HEAD=OFFER OFFER+HEAT=TASTE TASTE+HEAT=START TASTE+SEAT=START START+OFFER=TASTE
50000: LATE REAL AISLE ENTRY PRESS PRICE START CEREAL TELLER | TELLER+ENTRY=CEREAL PRESS+REAL=AISLE CEREAL+AISLE=TELLER START+ENTRY=CEREAL PRICE+PRESS=TELLER CEREAL+PRESS=TELLER CEREAL+PRICE=TELLER CEREAL+START=TELLER TELLER+START=CEREAL
52500: ANT CAN CARD CART DARE EARN NOTE BREAD ERROR | DARE+CART=BREAD CART+ANT=BREAD NOTE+ANT=BREAD EARN+DARE=BREAD ERROR+DARE=BREAD
55000: MAIL RISE MERIT TALLY TREAT ASSESS ERASER LITTLE SELLER | TREAT+MERIT=LITTLE TALLY+MERIT=LITTLE TREAT+TALLY=LITTLE SELLER+TREAT=LITTLE LITTLE+ASSESS=SELLER
57500: MAT RARE RENT SODA BREAD SENSE SMART COFFEE ERASER | SENSE+BREAD=ERASER SMART+SENSE=ERASER COFFEE+SENSE=ERASER
60000: EAR ERA TEA HALL MEMO PEAR TALE THREE LETTER | EAR+PEAR=HALL MEMO+EAR=THREE PEAR+EAR=THREE
62500: OAR EAST LESS NEAR HEART LATTE STERN DOLLAR LADDER | HEART+LESS=LATTE NEAR+LESS=LATTE STERN+NEAR=HEART LATTE+HEART=DOLLAR STERN+LATTE=DOLLAR
65000: AID DATE LATE TART ALERT IDEAL ORDER TOTAL TRADE | IDEAL+DATE=ALERT IDEAL+DATE=TRADE ORDER+DATE=ALERT TRADE+DATE=ALERT TART+LATE=IDEAL ALERT+LATE=ORDER ALERT+TART=TOTAL IDEAL+ALERT=ORDER ORDER+ALERT=TOTAL TRADE+ORDER=ALERT
67500: LAP DIAL LIME LINE NINE SIDE LINEN PIECE INCOME | NINE+SIDE=PIECE NINE+DIAL=LINEN NINE+LIME=PIECE NINE+LINE=SIDE SIDE+NINE=LINEN
70000: EEL SIP NINE RAIN SEAL AISLE PLAIN SENSE ERASER | PLAIN+SEAL=AISLE AISLE+NINE=PLAIN SEAL+RAIN=AISLE PLAIN+SEAL=ERASER
72500: LET OATS APPLE ERASE LATER PASTE STALE TEASE REPORT | PASTE+LATER=REPORT ERASE+OATS=LATER STALE+APPLE=PASTE TEASE+APPLE=LATER TEASE+ERASE=LATER PASTE+LATER=STALE STALE+LATER=REPORT TEASE+LATER=APPLE TEASE+PASTE=LATER TEASE+PASTE=REPORT TEASE+STALE=LATER TEASE+STALE=PASTE
75000: ALE EAT ACRE CART ALERT DREAM LADLE METAL TELLER | ALE+ACRE=DREAM CART+ALE=DREAM CART+ACRE=METAL DREAM+CART=TELLER
77500: MAP TEA AREA PEEL RATE TEAM ALERT METAL TABLE | PEEL+TEAM=TABLE AREA+TEA=RATE ALERT+AREA=METAL METAL+AREA=ALERT ALERT+PEEL=TABLE METAL+RATE=ALERT ALERT+TEAM=METAL
80000: ADD EEL DARE DATE EARN LANE LADLE TREND RETURN | DATE+LADLE=TREND TREND+EARN=LADLE TREND+LADLE=RETURN
82500: ANT EAR ERA PAN LANE RENT APPLE LATER PETAL | RENT+APPLE=LATER RENT+ANT=APPLE RENT+EAR=APPLE LATER+ERA=APPLE RENT+LANE=LATER PETAL+RENT=APPLE
85000: ACRE MEMO TERM COCOA SMART STATE TOTAL TREAT SELLER | COCOA+TREAT=SELLER TOTAL+MEMO=STATE STATE+SMART=TREAT TREAT+SMART=COCOA TREAT+TOTAL=COCOA
87500: TEA LAST LOSS STEP TALE PASTE PETAL TASTE STAPLE | PETAL+LOSS=TASTE PETAL+STEP=TASTE TASTE+TALE=PETAL
90000: LET BELL MESS NEST SALT EATEN TASTE ERASER RENTAL | TASTE+BELL=RENTAL BELL+LET=TASTE MESS+LET=TASTE SALT+NEST=EATEN
92500: AIR SEA LOAD STOOL TALLY TOTAL DETAIL SETTLE TRADER | LOAD+DETAIL=TRADER STOOL+LOAD=TALLY SETTLE+LOAD=TRADER TOTAL+STOOL=TRADER DETAIL+STOOL=TRADER TRADER+TALLY=DETAIL
95000: ERA LACE READ SELL STAR ADDER PRESS SCALE SLATE | SLATE+ADDER=PRESS READ+ERA=SCALE READ+ERA=SLATE SELL+ERA=ADDER READ+LACE=ADDER SELL+READ=ADDER PRESS+READ=ADDER PRESS+SELL=SLATE SCALE+SELL=ADDER ADDER+STAR=PRESS SCALE+ADDER=PRESS
97500: CAR TOE CARE LACE CHEER HOTEL LATER STATE CHEESE | STATE+CARE=CHEER CARE+CAR=HOTEL CHEER+CAR=STATE LACE+CARE=CHEER
99999: ACT SEA TEA EASE CHAIR ERASE STATE TASTE TREAT | TREAT+TEA=CHAIR TEA+ACT=EASE TREAT+SEA=CHAIR

// The words that the office recognises. They lean on a few common letters, since a sum can't have
// more than ten different ones.
//
// Trolleys are dealt from this list, so any change to it changes every trolley. Removing a word
// also voids the cards that use it.
import ./word { Word }

const listing = """
  ACE ACT ADD AGE AID AIR ALE ANT ART ASH ASK BAT BED BEE BIN BUN CAN CAR CAT COD COT CUP DAY DEN
  DOT DUE EAR EAT EEL EGG END ERA FEE HAT HEN HOT ICE INK INN LAP LET LID LOT MAP MAT NAP NET NOD
  NUT OAR OAT ODD OIL OLD ONE OWE PAN PAY PEA PEN PET PIE PIN POT RED ROD RUM SEA SET SIP SIT SUM
  SUN TAP TEA TEN TIE TIN TOE TON TOP TRY URN USE

  ACRE AREA ARMS BAKE BANK BEAN BELL BILL BITE BOND BOSS CAKE CARD CARE CART CASH CENT CHAT COAL
  COAT COIN COOK CORN COST DARE DATA DATE DEAL DEAR DEBT DEED DESK DIAL DIET DIME DINE DISH DOOR
  EARN EASE EAST EDIT FILE FORM HALL HEAD HEAT HERO HINT HIRE HOME HOST HOUR IDEA IDLE IRON ITEM
  LACE LAMP LAND LANE LARD LAST LATE LEAD LEAN LEND LESS LIME LINE LIST LOAD LOAN LOSS LOST MAIL
  MALT MEAL MELT MEMO MEND MESS MILD MINT MOON MORE NAME NEAR NEAT NEED NEST NICE NINE NOON NOSE
  NOTE OATS OPEN OVEN PAID PEAR PEEL PILE PLAN PLOT POST RAIN RARE RATE READ REAL RENT REST RICE
  RIPE RISE ROAD ROLL ROOM ROSE SALE SALT SEAL SEAT SEED SELL SEND SIDE SLIP SODA SORT STAR STEP
  STIR TALE TART TASK TEAM TERM TEST TIDE TIME TONE TRAY TRUE UNIT

  ADDER AISLE ALERT APPLE APRON ASIDE ASSET AUDIT BERRY BOARD BREAD CATER CEDAR CHAIR CHART CHEER
  CIDER CLEAN CLEAR CLERK COCOA COUNT CRATE CREAM CRUST DAILY DAIRY DIARY DINER DREAM EATEN ENTER
  ENTRY ERASE ERROR FEAST HASTE HEART HONEY HOTEL IDEAL LADLE LATER LATTE LEARN LEASE LEAST LEMON
  LINEN MELON MERIT METAL MINCE MINUS MONEY OFFER ONION ORDER PANEL PAPER PASTE PEACH PECAN PENCE
  PETAL PIECE PLAIN PLATE PRESS PRICE PRINT RAISE RATIO READY RINSE ROAST SALAD SAUCE SCALE SCONE
  SCORE SENSE SHARE SHEET SLATE SLICE SMALL SMART SMILE SPARE SPEND SPICE SPOON STALE STAMP START
  STATE STEAM STERN STONE STOOL STORE SUGAR SWEET TABLE TALLY TASTE TEASE THREE TITLE TOAST TOTAL
  TRADE TRAIN TREAT TREND TRIAL TRUST WATER WHEAT YEAST

  ALMOND ASSESS BATTER BUTTER CARROT CELLAR CEREAL CHEESE COFFEE CREDIT DEALER DETAIL DINNER DOLLAR
  ECLAIR EDITOR ERASER ESTATE INCOME KETTLE LADDER LARDER LEDGER LENDER LETTER LITTLE NOTICE OFFICE
  PANTRY PARCEL PASTRY PENCIL RAISIN RECIPE RECORD RENTAL REPORT RETAIL RETURN SALARY SAUCER SEASON
  SELLER SETTLE STAIRS STAPLE STREET TEAPOT TELLER TENDER TOFFEE TRADER
  """

pub const words: List<Word> =
  listing.words().list().map(text => { Word.parse(text) else panic("{text} can't be a word") })

pub spec fn are_recognised(some_words: [Word]) -> Bool {
  every one in some_words { words.has(one) }
}

// The build works this out, since the list is too long for a proof to read.
const is_plentiful: Bool = has_forty_and_no_repeats(words)

fn has_forty_and_no_repeats(listed: [Word]) -> Bool {
  claim if result { listed.size >= 40 and listed.all_distinct(it => it) }

  for at, one in listed {
    if listed[..at].has(one) { return false }
  }

  listed.size >= 40
}

pub proof fn has_plenty_of_different_words() {
  claim is_plentiful and words.size >= 40 and words.all_distinct(it => it)
}

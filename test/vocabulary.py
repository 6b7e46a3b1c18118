"""The words that the scripts make their comments from."""
TOPICS = {
    "billing": "charged refund invoice card fee price twice payment receipt overcharged".split(),
    "shipping": "parcel late courier tracking delivery lost box arrived address depot".split(),
    "account": "password login locked email reset profile code username verify settings".split(),
    "product": "broken size color quality stitching faulty smaller material scratched fit".split(),
}
FILLER = "my the is was and i it please help again why still order not very today".split()

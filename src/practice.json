{
  "people": [
    "Marta Voss",
    "Lena Okafor",
    "Ivo Brandt",
    "Dario Quill"
  ],
  "companies": [
    "Northgate Capital",
    "Harbor Light Shipping",
    "Blue Heron Nominees",
    "Kestrel Ports",
    "Tidewater Leasing",
    "Saltmarsh Finance"
  ],
  "holdings": [
    {
      "owner": "Marta Voss",
      "company": "Northgate Capital",
      "profits": "10%",
      "votes": "60%",
      "source": "Articles: her class B shares carry extra votes"
    },
    {
      "owner": "Lena Okafor",
      "company": "Northgate Capital",
      "profits": "75%",
      "votes": "30%",
      "source": "Annual return, page 4"
    },
    {
      "owner": "Northgate Capital",
      "company": "Harbor Light Shipping",
      "profits": "51%",
      "source": "Bond prospectus, page 12"
    },
    {
      "owner": "Ivo Brandt",
      "company": "Harbor Light Shipping",
      "profits": "33 1/3%",
      "source": "Probate record: a third of the shares"
    },
    {
      "owner": "Marta Voss",
      "company": "Blue Heron Nominees",
      "profits": "100%",
      "source": "Its mail goes to a law firm that all three use",
      "is_guess": true,
      "other_candidates": [
        "Ivo Brandt",
        "Dario Quill"
      ]
    },
    {
      "owner": "Harbor Light Shipping",
      "company": "Kestrel Ports",
      "profits": "30%",
      "source": "Port concession bid, annex B"
    },
    {
      "owner": "Northgate Capital",
      "company": "Kestrel Ports",
      "profits": "10%",
      "source": "Port concession bid, annex B"
    },
    {
      "owner": "Ivo Brandt",
      "company": "Kestrel Ports",
      "profits": "25%",
      "votes": "40%",
      "source": "Port concession bid, annex B"
    },
    {
      "owner": "Blue Heron Nominees",
      "company": "Kestrel Ports",
      "profits": "15%",
      "source": "Share register, inspected in person"
    },
    {
      "owner": "Kestrel Ports",
      "company": "Tidewater Leasing",
      "profits": "60%",
      "source": "Audited accounts, note 9"
    },
    {
      "owner": "Saltmarsh Finance",
      "company": "Tidewater Leasing",
      "profits": "25%",
      "source": "Audited accounts, note 9"
    },
    {
      "owner": "Tidewater Leasing",
      "company": "Saltmarsh Finance",
      "profits": "45%",
      "source": "Banking license file"
    },
    {
      "owner": "Kestrel Ports",
      "company": "Saltmarsh Finance",
      "profits": "10%",
      "source": "Banking license file"
    },
    {
      "owner": "Dario Quill",
      "company": "Saltmarsh Finance",
      "profits": "40%",
      "source": "Councillor's declaration of interests"
    }
  ]
}

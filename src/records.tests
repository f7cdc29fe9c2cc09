import ./towns
import ./plan

test "each piece is a row, with the lines that it came from" {
  town = towns.of([`7,"King, Jr. St",a,b,500,199,101,,`, "8,Alley,b,c,20,,,,"])
  list = """
    King Jr, odd, 101 to 149, 2nd Tue
    King Jr, odd, 151 to 179, second Tuesdays
    King Jr, odd, 171 to 189, Fridays 8-10am
    """
  expect to_csv(town, plan.make(town, list)).lines() == [
    "segment,street,side,parity,from_ft,to_ft,status,schedule,lines",
    `7,"King, Jr. St",left,odd,0,50,unscheduled,,`,
    `7,"King, Jr. St",left,odd,50,100,scheduled,"Fridays, 08:00-10:00",3`,
    `7,"King, Jr. St",left,odd,100,150,conflict,,2 3`,
    `7,"King, Jr. St",left,odd,150,500,scheduled,second Tuesdays,1 2`,
    `7,"King, Jr. St",right,even,0,500,unscheduled,,`,
    "8,Alley,left,,0,20,unscheduled,,",
    "8,Alley,right,,0,20,unscheduled,,",
  ]
}

// testing/saved_diary/ is a data folder that the built server wrote at commit 3873491. Don't write
// it afresh when a saved type changes, since it stands for the diaries that offices already have.
import server/scenarios { TestClient, anonymous, checkpoint }
import ./homes
import ./main { play_with_files }
import ./reset
import ./viewings
import ./testing/accounts { mailed_code, signed_in }
import ./testing/team { Team }
import ./testing/told { flagged, needing_attention, plans }

with scenarios

const saved_diary = embed "testing/saved_diary/"

// A scene can't check a password that a real server hashed, so each person chooses theirs again.
fn returning(name: Str) -> TestClient {
  since = checkpoint()
  anonymous().send(Server.reset.send_link("{name}@example.com"))
  anonymous().send(Server.reset.set_password(mailed_code(name, since), "a-password"))
  signed_in(name)
}

fn buyers(agent: TestClient) -> List<Text> {
  agent.send(Server.viewings.mine()).map(viewing => viewing.buyer?.name else "nobody")
}

test "an earlier release's diary opens with its round, key duty, buyers and unread flags" {
  paths = saved_diary.map(((name, _)) => "data/{name}")
  play_with_files(List.filled_by(paths.size, i => (paths[i][..], saved_diary[i].1)), () => {
    (manager, ann, bo, cy) =
      (returning("admin"), returning("ann"), returning("bo"), returning("cy"))
    expect plans(ann)
      == ["office 09:40 > Bo 10:30", "office 13:40 > office 15:20", "office 13:40 > office 15:20"]
    expect plans(bo) == ["(Ann 10:30 > Cy 11:00)"]
    expect plans(cy) == ["Bo 11:00 > office 11:50", "office 16:20 > office 17:10"]
    expect buyers(ann) == ["Mr Shah", "Dr Okoro", "Dr Okoro"]
    expect buyers(bo) == ["nobody"] and buyers(cy) == ["Mrs Shaw", "Mr Finch"]

    given = "Office manager gave Bo's 16:30–17:00 to Cy."
    expect flagged(ann)
      == ["Bo reserved 10:30–11:00. office 09:40 > office 10:50 => office 09:40 > Bo 10:30"]
    expect flagged(bo) == [
      "Cy reserved 11:00–11:30. Ann 10:30 > office 11:20 => Ann 10:30 > Cy 11:00",
      "{given} office 16:20 > office 17:10 => nothing",
    ]
    expect flagged(cy) == ["{given} nothing => office 16:20 > office 17:10"]

    [mill, quay] = manager.send(Server.homes.list()).map(home => home.id) else never
    expect needing_attention(Team { manager, ann, bo, cy, mill, quay })
      == ["ring: Bo, 7 Quay Street, Tue 2 Mar 16:30"]
  })
}

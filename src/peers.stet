// The fleet's site files, as they were read at the start of the run.
import ./problems { Problem }
import ./sites { Site }

// A site whose file has an error is still a member, so that no other site can just leave it out.
pub data Member { name: Text, file: File }
pub type File = parsed(Site) | broken(Problem)

pub type Fleet { pub readonly members: List<Member> }

pub fn Fleet.new(take members: List<Member>) -> Fleet { Fleet { members } }

// Returns a member's own variables, or fails with the error in its file.
pub fn Fleet.site(self, name: Str) -> Site {
  member = @members.first_where(each => each.name == name) else panic("the site is in the fleet")
  match member.file {
    :parsed(site) => site
    :broken(problem) => fail problem
  }
}

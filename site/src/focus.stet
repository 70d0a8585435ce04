// What the meeting is looking at. No result depends on anything here.
import ./rules/school { Class }

pub table Topic | label: Str {
  follow        | "Follow a class"
}

pub var topic = Topic.follow
pub var followed = Class.whales

pub fn open(chosen: Topic) { @topic = chosen }
pub fn follow(class: Class) { @followed = class }

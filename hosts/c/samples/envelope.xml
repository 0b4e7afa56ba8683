<Message xmlns="urn:bus" xmlns:m="urn:routing"><m:to>billing</m:to><Body/></Message>
